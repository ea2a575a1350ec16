// The command line.
import cli
import io
import ./atlas { Atlas }
import ./budget { Budget, mebibyte }
import ./kingdom { Kingdom }

type Mebibytes = Int where 1 <= it <= 1 << 36

// Divide a kingdom into districts, and learn how sly your map is.
data Options {
  kingdom: cli.File,         // read the kingdom from this file
  memory: Mebibytes = 1024,  // the diagram's memory budget
  command: Command,
}

type Command =
  | show   // print the kingdom's drawing
  | count  // count the legal maps

Options is cli.Cli {
  kingdom as "-k --kingdom FILE", memory as "-m --memory MIB", command as "COMMAND"
}

const refused: u8 = 1
const bad_input: u8 = 2

fn print_count(maps: Atlas, memory: Budget) {
  realm = maps.kingdom
  Console.print("Parishes    {realm.parishes.size}, with {realm.borders.size.with_noun("border")}")
  Console.print(
    "Districts   {realm.law.districts}, of {realm.law.fewest} to {realm.law.most} people"
  )
  Console.print("Legal maps  {maps.total().with_commas()}")
  Console.print("Nodes       {Int(maps.diagram.size).with_commas()}")
  Console.print("Memory      {memory.peak.ceil_div(mebibyte)} MiB of the budget")
}

fn main() -> u8 {
  options = cli.read<Options>("sly") catch e { return cli.report(e) }
  realm = Kingdom.parse(io.read_text(options.kingdom.path())) catch e {
    return io.report(bad_input, "sly: {e}")
  }

  if options.command is :show {
    Console.print(realm.drawing().trim_end())
    return 0
  }

  var memory = Budget.new(options.memory * mebibyte)
  maps = Atlas.of(realm, edit memory) catch reason {
    return io.report(refused, "sly: this kingdom is refused: {reason}")
  }

  print_count(maps, memory)
  0
}
