// The command line.
import cli
import io
import ./kingdom { Kingdom }

// Divide a kingdom into districts, and learn how sly your map is.
data Options {
  kingdom: cli.File,  // read the kingdom from this file
  command: Command,
}

type Command =
  | show  // print the kingdom's drawing

Options is cli.Cli { kingdom as "-k --kingdom FILE", command as "COMMAND" }

fn main() -> u8 {
  options = cli.read<Options>("sly") catch e { return cli.report(e) }
  realm = Kingdom.parse(io.read_text(options.kingdom.path())) catch e {
    return io.report(2, "sly: {e}")
  }

  match options.command {
    :show => Console.print(realm.drawing().trim_end())
  }

  0
}
