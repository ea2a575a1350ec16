// These tests run the real main on a simulated machine.
import server/scenarios { CommandResult, run_command }
import ./model

const square = "districts 2\npeople 2 to 2\n|1:0|1:0|\n|0:1|0:1|\n"
const census = "districts 2\npeople 4000 to 6000\n|2000:1000|0:2000   |\n|1000:1000|1000:2000|\n"

fn with_files(scene: fn()) {
  files: List<(Text, Text)> = [
    ("square", square),
    ("uneven", model.grid(1, 3, 2).drawing()),
    ("lawless", "districts 2\npeople 3 to 3\n|2:0|0:2|1:1|\n"),
    ("loyal", model.grid(2, 2, 2).drawing()),
    ("census", census),
    ("lawless-census", "districts 2\npeople 2000 to 2000\n|1000:0   |1000:1000|0:1000   |\n"),
    ("lawless-tens", "districts 2\npeople 41 to 49\n|20:0 |10:10|10:0 |20:20|\n"),
    ("loyal-census", "districts 3\npeople 1500 to 1500\n" + "|500:0|500:0|500:0|\n".repeat(3)),
    ("bad", "\n|x|"),
    ("large", model.grid(7, 7, 7).drawing()),
    ("long", model.grid(1, 4000, 2).drawing()),
    ("wide", model.grid(8, 8, 8).drawing()),
    ("crowded", "districts 2\npeople 1 to 300\n|200:0|0:201|"),
    ("teeming", "districts 2\npeople 1 to 300500\n|200000:0|0:201000|"),
  ]
  scenarios.run(main, autostart: false, files: files.map(file => (file.0[..], file.1[..])), scene)
}

test "show prints the kingdom" with scenarios {
  with_files(() => {
    expect run_command("-k square show") == CommandResult { stdout: "# Your kingdom\n{square}" }
  })
}

test "a file that's missing or isn't a kingdom is reported" with scenarios {
  with_files(() => {
    expect run_command("-k nowhere show")
      == CommandResult { exit_code: 2, stderr: "sly: \"nowhere\": no such file or folder\n" }
    expect run_command("-k bad show") == CommandResult {
      exit_code: 2,
      stderr: "sly: line 2: expected voters, such as 2:1, or ~ for water\n",
    }
  })
}

test "count prints the exact total" with scenarios {
  with_files(() => {
    expect run_command("-k square count").stdout == """
      Your kingdom
      Parishes    4, with 4 borders
      Districts   2, of 2 to 2 people
      Legal maps  2
      Nodes       6
      Memory      1 MiB of the budget

      """
  })
}

fn refusal(reason: Str) -> CommandResult {
  CommandResult { exit_code: 1, stderr: "sly: this kingdom is refused: {reason}\n" }
}

test "a kingdom that outgrows the budget or the counters is refused with a reason" with scenarios {
  command = each("count", "best")
  with_files(() => {
    expect run_command("-k large -m 1 {command}")
      == refusal("its diagram outgrows the memory budget of 1 MiB")
    expect run_command("-k long -m 1 show")
      == refusal("its drawing outgrows the memory budget of 1 MiB")
    expect run_command("-k wide {command}")
      == refusal("it's too wide, as every sweep has over 8 parishes on its frontier")
    expect run_command("-k crowded {command}")
      == refusal("a district may have 300 people, and the counters stop at 255")
    expect run_command("-k teeming {command}")
      == refusal("a district may have 300500 people, and the counters stop at 255000")
  })
}

test "an invented kingdom is printed with the seed that gives it again" with scenarios {
  with_files(() => {
    shown = run_command("show").stdout
    seed = shown.lines()[0].trim_prefix("# Kingdom ")
    expect run_command("--seed {seed} show").stdout == shown
  })
}

test "odds prints how many random maps won each number of seats" with scenarios {
  with_files(() => {
    expect run_command("-k loyal --samples 50 odds").stdout.lines() == [
      "Your kingdom has 2 legal maps.",
      "Seats  Random maps                     As many or more",
      "    0                               0  all of 50",
      "    1                               0  all of 50",
      "    2  ████████████████████        50  all of 50",
    ]
  })
}

test "show, count and odds take a census, and keep its figures" with scenarios {
  with_files(() => {
    expect run_command("-k census show") == CommandResult { stdout: "# Your kingdom\n{census}" }
    expect run_command("-k census count").stdout
      .contains("Districts   2, of 4000 to 6000 people\nLegal maps  2\n")
    expect run_command("-k loyal-census --samples 100 odds").stdout.lines() == [
      "Your kingdom has 10 legal maps.",
      "Seats  Random maps                     As many or more",
      "    0                               0  all of 100",
      "    1                               0  all of 100",
      "    2                               0  all of 100",
      "    3  ████████████████████       100  all of 100",
    ]
  })
}

fn expect_run(drawing: Str, arguments: Str, expected: CommandResult) {
  scenarios.run(main, autostart: false, files: [("k", drawing)], () => {
    expect run_command("-k k {arguments}") == expected
  })
}

test "show tidies a file's comments, line ends, law and blank parishes" with scenarios {
  drawing = "# My shire\r\npeople 3 to 5\r\ndistricts 2\r\n\r\n"
    + "| 2:0 |   |0:1||1:1|  # the north\r\n  |1:0|~~~|0:2|\r\n"
  stdout = "# Your kingdom\ndistricts 2\npeople 3 to 5\n|2:0  |~~~|0:1||1:1|\n  |1:0|~~~|0:2|\n"
  expect_run(drawing, "show", CommandResult { stdout })
}

test "a blank line isn't water" with scenarios {
  stdout = """
    Your kingdom
    Parishes    3, with 2 borders
    Districts   2, of 1 to 2 people
    Legal maps  2
    Nodes       4
    Memory      1 MiB of the budget

    """
  expect_run("districts 2\npeople 1 to 2\n|1:0|\n\n|0:1|\n\n|1:0|\n", "count", CommandResult {
    stdout,
  })
}

test "a blank parish is water" with scenarios {
  stdout = """
    Your kingdom
    Parishes    2, with 0 borders
    Districts   1, of 1 to 9 people
    Legal maps  0
    Nodes       2
    Memory      1 MiB of the budget

    """
  expect_run("districts 1\npeople 1 to 9\n|1:1|   |0:1|\n", "count", CommandResult { stdout })
}

test "a comma in a figure is a mistake, and blank lines count toward its line" with scenarios {
  stderr = "sly: line 5: expected voters, such as 2:1, or ~ for water\n"
  drawing = "districts 2\npeople 4 to 6\n\n|2:0|0:1|\n|1,000:0|\n"
  expect_run(drawing, "count", CommandResult { exit_code: 2, stderr })
}

test "one figure that isn't round puts a census past the counters" with scenarios {
  drawing = "districts 2\npeople 4000 to 6000\n|2001:1000|0:2000   |\n|1000:1000|1000:2000|\n"
  expect_run(
    drawing,
    "best",
    refusal("a district may have 6000 people, and the counters stop at 255"),
  )
}

test "just under 2^63 maps are sampled, and just over are refused" with scenarios {
  stdout = """
    Your kingdom has 9,207,044,098,280,898,870 legal maps.
    Seats  Random maps                     As many or more
        0  ████████████████████       100  all of 100
        1                               0  none of 100

    """
  expect_run(model.empty_strip(888).drawing(), "--samples 100 odds", CommandResult { stdout })
  expect_run(
    model.empty_strip(889).drawing(),
    "count",
    refusal("it has over 9 quintillion maps, which is more than the counters hold"),
  )
}

fn expect_best(drawing: Str, printed: Str, options: Str = "") {
  expect_run(drawing, "{options} best", CommandResult { stdout: "Your kingdom\n{printed}\n" })
}

// README.md shows this kingdom, and what the next two tests expect of it.
const shire = """
  districts 3
  people 4 to 6
  |0:1|1:2|1:0|
  |1:0|1:0|1:2|
  |1:0|2:1|0:2|
  """

test "a seed fixes the odds of a kingdom from a file" with scenarios {
  stdout = """
    Your kingdom has 22 legal maps.
    Seats  Random maps                     As many or more
        0  ███                     36,265  all of 200,000
        1  ███████████████        154,794  about 82%
        2                           8,941  about 1 in 22
        3                               0  none of 200,000

    """
  expect_run(shire, "--seed 1 odds", CommandResult { stdout })
}

test "best prints the most seats, a map that wins them and its districts" with scenarios {
  printed = """
    Most seats  2 of 3
    |1  |2  |2  |
    |1  |2  |3  |
    |1  |1  |3  |
    District 1  4:2  Rose
    District 2  3:2  Rose
    District 3  1:4  Thistle
    """
  expect_best(shire, printed)
}

test "best gives a tied district to nobody" with scenarios {
  drawing = """
    districts 2
    people 4 to 4
    |2:0|0:2|1:1|0:2|
    """
  printed = """
    Most seats  0 of 2
    |1  |1  |2  |2  |
    District 1  2:2  tied
    District 2  1:3  Thistle
    """
  expect_best(drawing, printed)
}

test "best draws margins, lakes and islands as show does" with scenarios {
  drawing = """
    districts 4
    people 3 to 7
      |1:1  |1:1|0:2|
    |1:2|0:2|~~~|1:2  |
    |1:0  |0:0    |1:1|
    |~~~~~~~~~~~~~|
        |2:0|0:1|
    """
  printed = """
    Most seats  2 of 4
      |1    |2  |2  |
    |1  |1  |~~~|2    |
    |3    |3      |3  |
    |~|
        |4  |4  |
    District 1  2:5  Thistle
    District 2  2:5  Thistle
    District 3  2:1  Rose
    District 4  2:1  Rose
    """
  expect_best(drawing, printed)
}

test "best doesn't depend on the sample or the seed" with scenarios {
  drawing = """
    districts 5
    people 8 to 12
    |2:1|0:1|1:1|1:2|1:1|0:1|
      |1:0|0:3|0:2|2:0|2:1|1:0|
    |1:1|0:2|2:0|0:2|1:1|0:3|
      |2:0|1:1|1:0|2:1|1:2|1:1|
    """
  printed = """
    Most seats  4 of 5
    |1  |1  |1  |2  |2  |2  |
      |1  |3  |3  |2  |2  |2  |
    |1  |4  |4  |3  |3  |3  |
      |4  |4  |5  |5  |5  |5  |
    District 1  5:4  Rose
    District 2  7:5  Rose
    District 3  1:11  Thistle
    District 4  5:3  Rose
    District 5  5:4  Rose
    """
  expect_best(drawing, printed, each("--seed 1 --samples 1", "--seed 2"))
}

test "best counts a district of 255 people that's won by one" with scenarios {
  drawing = """
    districts 1
    people 1 to 255
    |100:27|28:100|
    """
  printed = """
    Most seats  1 of 1
    |1     |1     |
    District 1  128:127  Rose
    """
  expect_best(drawing, printed)
}

test "best prints a kingdom in thousands in its own figures" with scenarios {
  drawing = """
    districts 2
    people 4000 to 6000
    |2000:1000|0:2000   |
    |1000:1000|1000:2000|
    """
  printed = """
    Most seats  1 of 2
    |1        |2        |
    |1        |2        |
    District 1  3000:2000  Rose
    District 2  1000:4000  Thistle
    """
  expect_best(drawing, printed)
}

test "best counts in units of 250" with scenarios {
  drawing = """
    districts 3
    people 1250 to 1750
    |500:250|250:250|0:750  |
        |250:500|750:250|0:750  |
    """
  printed = """
    Most seats  2 of 3
    |1      |1      |2      |
        |3      |3      |2      |
    District 1  750:500  Rose
    District 2  0:1500  Thistle
    District 3  1000:750  Rose
    """
  expect_best(drawing, printed)
}

test "best counts a district of 255 tens that's won by ten" with scenarios {
  drawing = """
    districts 2
    people 2550 to 2550
    |1000:270 |280:1000 |1000:1000|270:280  |
    """
  printed = """
    Most seats  1 of 2
    |1        |1        |2        |2        |
    District 1  1280:1270  Rose
    District 2  1270:1280  Thistle
    """
  expect_best(drawing, printed)
}

test "best keeps to a law that isn't round, in a small kingdom in tens" with scenarios {
  drawing = """
    districts 3
    people 31 to 69
    |0:10 |10:20|10:0 |
    |10:0 |10:0 |10:20|
    |10:0 |20:10|0:20 |
    """
  printed = """
    Most seats  2 of 3
    |1    |2    |2    |
    |1    |2    |3    |
    |1    |1    |3    |
    District 1  40:20  Rose
    District 2  30:20  Rose
    District 3  10:40  Thistle
    """
  expect_best(drawing, printed)
}

test "best counts millions, with a tie and an island" with scenarios {
  drawing = """
    districts 3
    people 2000000 to 4000000
    |1000000:1000000|1000000:1000000|0:3000000      |~~~~~~~~~~~~~~~|2000000:1000000|
    """
  printed = """
    Most seats  1 of 3
    |1              |1              |2              |~~~~~~~~~~~~~~~|3              |
    District 1  2000000:2000000  tied
    District 2  0:3000000  Thistle
    District 3  2000000:1000000  Rose
    """
  expect_best(drawing, printed)
}

test "a kingdom with no legal maps can be counted, but has no odds or best" with scenarios {
  with_files(() => {
    expect run_command("-k uneven count").stdout.contains("Legal maps  0\n")
    expect run_command(
      each("-k uneven odds", "-k lawless best", "-k lawless-census best", "-k lawless-tens best")
    ) == CommandResult { exit_code: 1, stderr: "sly: this kingdom has no legal maps\n" }
  })
}

test "the game says so if there's no terminal" with scenarios {
  with_files(() => {
    result = run_command("-k square --samples 10")
    expect result.exit_code == 1 and result.stderr.contains("can't use the terminal")
  })
}
