// These tests run the real main on a simulated machine.
import server/scenarios { CommandResult, run_command }

const square = "districts 2\npeople 2 to 2\n|1:0|1:0|\n|0:1|0:1|\n"

fn with_files(scene: fn()) {
  scenarios.run(main, autostart: false, files: [("square", square), ("bad", "\n|x|")], scene)
}

test "show prints the kingdom" with scenarios {
  with_files(() => {
    expect run_command("-k square show") == CommandResult { stdout: square }
  })
}

test "a file that's missing or isn't a kingdom is reported" with scenarios {
  with_files(() => {
    expect run_command("-k nowhere show")
      == CommandResult { exit_code: 2, stderr: "sly: \"nowhere\": no such file or folder\n" }
    expect run_command("-k bad show") == CommandResult {
      exit_code: 2,
      stderr: "sly: line 2: expected voters, such as 2:1, or ~ for water\n",
    }
  })
}
