// The command line.
import cli
import io
import ./atlas { Atlas }
import ./budget { Budget, mebibyte }
import ./invent
import ./kingdom { Kingdom }
import ./survey { SampleCount, Survey }

type Mebibytes = Int where 1 <= it <= 1 << 36

// Divide a kingdom into districts, and learn how sly your map is.
data Options {
  seed: u64?,                      // invent this kingdom, and not a new one
  kingdom: cli.File?,              // read the kingdom from this file
  memory: Mebibytes = 1024,        // the diagram's memory budget
  samples: SampleCount = 200_000,  // how many random maps to compare with
  command: Command,
}

type Command =
  | show   // print the kingdom's drawing
  | count  // count the legal maps
  | odds   // estimate how often a random map wins each number of seats

Options is cli.Cli {
  seed as "-s --seed N",
  kingdom as "-k --kingdom FILE",
  memory as "-m --memory MIB",
  samples as "--samples N",
  command as "COMMAND"
}

const refused: u8 = 1
const bad_input: u8 = 2

// A fresh seed is short enough to pass to a friend.
const fresh_seeds = 1_000_000

fn load(file: Path?, seed: u64) -> Kingdom {
  if file is some(path) { Kingdom.parse(io.read_text(path)) } else { invent.kingdom_for(seed) }
}

fn print_count(maps: Atlas, memory: Budget) {
  realm = maps.kingdom
  Console.print("Parishes    {realm.parishes.size}, with {realm.borders.size.with_noun("border")}")
  Console.print(
    "Districts   {realm.law.districts}, of {realm.law.fewest} to {realm.law.most} people"
  )
  Console.print("Legal maps  {maps.total().with_commas()}")
  Console.print("Nodes       {Int(maps.diagram.size).with_commas()}")
  Console.print("Memory      {memory.peak.ceil_div(mebibyte)} MiB of the budget")
}

fn main() -> u8 {
  options = cli.read<Options>("sly") catch e { return cli.report(e) }
  seed = options.seed else u64(Random.below(fresh_seeds))
  realm = load(options.kingdom?.path(), seed) catch e { return io.report(bad_input, "sly: {e}") }

  title = if options.kingdom is none { "Kingdom {seed}" } else { "Your kingdom" }
  if options.command is :show {
    Console.print("# {title}")
    Console.print(realm.drawing().trim_end())
    return 0
  }

  var memory = Budget.new(options.memory * mebibyte)
  maps = Atlas.of(realm, edit memory) catch reason {
    return io.report(refused, "sly: this kingdom is refused: {reason}")
  }

  if options.command is :count {
    Console.print(title)
    print_count(maps, memory)
    return 0
  }

  sampled = Survey.take(maps, options.samples, seed)
    else return io.report(refused, "sly: this kingdom has no legal maps")

  Console.print("{title} has {maps.total().with_noun("legal map")}.")
  for line in sampled.chart() { Console.print(line) }
  0
}
