// The command line, and the terminal.
import cli
import cores
import io
import screen_io { ScreenIo }
import terminal
import extra/term_ui as ui
import ./atlas { Atlas }
import ./budget { Budget, Refusal, mebibyte }
import ./contest { Allowance }
import ./game { Game }
import ./invent
import ./kingdom { Kingdom, ParseError }
import ./puzzle { Puzzle }
import ./reduce
import ./register
import ./rules
import ./survey { SampleCount, Survey }
import ./view { Screen }

type Mebibytes = Int where 1 <= it <= 1 << 36

// Divide a kingdom into districts, and learn how sly your map is.
data Options {
  seed: u64?,                      // invent this kingdom, and not a new one
  kingdom: cli.File?,              // read the kingdom from this file
  memory: Mebibytes = 1024,        // the budget for the kingdom and its diagram
  samples: SampleCount = 200_000,  // how many random maps to compare with
  command: Command?,
}

type Command =
  | play   // draw a map (the default)
  | show   // print the kingdom's drawing
  | count  // count the legal maps
  | odds   // estimate how often a random map wins each number of seats
  | best   // print a map that wins the Rose the most seats

Options is cli.Cli {
  seed as "-s --seed N",
  kingdom as "-k --kingdom FILE",
  memory as "-m --memory MIB",
  samples as "--samples N",
  command as "COMMAND"
}

const failed: u8 = 1
const bad_input: u8 = 2
const interrupted: u8 = 130

// A fresh seed is short enough to pass to a friend.
const fresh_seeds = 1_000_000

// How long the program has to finish after a signal such as SIGTERM.
const time_to_stop = 5s

type NoLegalMaps {}
type BadTerminal { reason: LogLine }

// What the budget is charged for each byte of a file. Rows of the smallest bricks take the most,
// which was measured at 64.
const bytes_per_drawn_byte = 80

fn load(file: Path?, seed: u64, edit memory: Budget) -> Kingdom {
  path = file else return invent.kingdom_for(seed)
  drawing = io.read_text(
    path,
    max_bytes: memory.limit / bytes_per_drawn_byte,
  ) catch io.Error { reason: :too_large, .. } {
    fail Refusal.drawing_too_large(memory.limit)
  }

  memory.spend(drawing.size * bytes_per_drawn_byte)
  Kingdom.parse(drawing)
}

fn print_count(title: Str, realm: Kingdom, edit memory: Budget) {
  maps = reduce.diagram_of(realm, edit memory)
  total = maps.total
  nodes = register.reduced_size(maps, edit memory)
  law = realm.law
  Console.print(title)
  Console.print("Parishes    {realm.parishes.size}, with {realm.borders.size.with_noun("border")}")
  Console.print("Districts   {law.districts}, of {law.fewest} to {law.most} people")
  Console.print("Legal maps  {total.with_commas()}")
  Console.print("Nodes       {nodes.with_commas()}")
  Console.print("Memory      {memory.peak.ceil_div(mebibyte)} MiB of the budget")
}

fn surveyed(
  realm: Kingdom,
  edit memory: Budget,
  samples: SampleCount,
  seed: u64,
) -> (Atlas, Survey) {
  maps = Atlas.of(realm, edit memory)
  sampled = Survey.take(maps, samples, seed) else fail NoLegalMaps {}
  (maps, sampled)
}

fn print_odds(title: Str, maps: Atlas, sampled: Survey) {
  Console.print("{title} has {maps.total().with_noun("legal map")}.")
  for line in sampled.chart() { Console.print(line) }
}

fn print_best(title: Str, realm: Kingdom, edit memory: Budget) {
  maps = Atlas.of(realm, edit memory)
  best = contest.best_of_all(maps, Allowance { memory }) else fail NoLegalMaps {}
  numbers = best.plan.map(place => (place else panic("a legal map leaves no parish out")) + 1)
  Console.print("{title}\nMost seats  {best.seats} of {realm.law.districts}")
  Console.print(realm.rows_with(parish => "{numbers[parish]}").trim_end())
  for district, votes in rules.votes(realm, best.plan) {
    Console.print("District {district + 1}  {votes.roses}:{votes.thistles}  {votes.outcome().word}")
  }
}

// The diagram is far too large to copy for each key, as `ui.run` would if it were in the state.
fn play(puzzle: Puzzle, seed: u64) -> u8 {
  var state = Screen { game: Game.new(puzzle, seed) }
  (ending, received) = terminal.full_screen(time_to_stop, screen => with ScreenIo = screen.io() {
    ui.run_without_undo((edit provider) => with ui.View = edit provider {
      view.show(puzzle, edit state)
    })
  }) catch e {
    fail BadTerminal { reason: "{e}" }
  }

  // If a signal stopped the program, it exits by that signal once main has returned.
  if received is some(signal) { Signals.exit_with_signal(signal) }
  if ending is :interrupted { return interrupted }

  (headline, detail) = state.game.verdict(puzzle)
  Console.print("{puzzle.title}\n{headline}\n{detail}")
  0
}

// Returns the exit code, unless it fails.
fn run(options: Options) -> u8 {
  seed = options.seed else u64(Random.below(fresh_seeds))
  var memory = Budget.new(options.memory * mebibyte)
  realm = load(options.kingdom?.path(), seed, edit memory)
  title = if options.kingdom is none { "Kingdom {seed}" } else { "Your kingdom" }
  match options.command else Command.play {
    :play => {
      (maps, sampled) = surveyed(realm, edit memory, options.samples, seed)
      return play(Puzzle.new(title, maps, sampled, Allowance { memory }), seed)
    }
    :show => Console.print("# {title}\n{realm.drawing().trim_end()}")
    :count => print_count(title, realm, edit memory)
    :odds => {
      (maps, sampled) = surveyed(realm, edit memory, options.samples, seed)
      print_odds(title, maps, sampled)
    }
    :best => print_best(title, realm, edit memory)
  }

  0
}

fn main() -> u8 {
  cores.use_huge_pages()
  options = cli.read<Options>("sly") catch e { return cli.report(e) }
  run(options) catch e {
    match e {
      io.Error(reason) => io.report(bad_input, "sly: {reason}")
      ParseError(mistake) => io.report(bad_input, "sly: {mistake}")
      Refusal(reason) => io.report(failed, "sly: this kingdom is refused: {reason}")
      NoLegalMaps(_) => io.report(failed, "sly: this kingdom has no legal maps")
      BadTerminal(problem) => io.report(failed, "sly: can't use the terminal: {problem.reason}")
    }
  }
}
