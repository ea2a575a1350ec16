// Draws random legal maps, to estimate how rarely one wins the Rose a given number of seats.
import parallel
import random
import ./atlas { Atlas }
import ./crowd
import ./gateway { Gateway }
import ./rules { Plan }

// `tally[n]` is how many of the maps won exactly n seats, and `slyest` is one that won the most.
pub type Survey { pub readonly tally: List<Size>, pub readonly slyest: Plan }

pub type SampleCount = Int where 1 <= it <= 1 << 40

// Each batch has its own stream of random numbers, so the result doesn't depend on the cores.
const batch_count = 64
const batches_per_job = 4

// An opening is worth listing if about this many of the maps will come through it.
const samples_per_opening = 64

// How many of some maps won each number of seats, and the number of the first that did.
type Findings { tally: List<Size>, firsts: List<Int> }

// Returns none if there are no legal maps.
pub fn Survey.take(maps: Atlas, samples: SampleCount, seed: u64) -> Survey? {
  if maps.total() == 0 { return none }
  gateway = Gateway.of(maps.diagram, samples / samples_per_opening)
  crowd_size = crowd.best_size(maps)
  jobs = parallel.filled_by(batch_count / batches_per_job, job => {
    var found = Findings.empty(maps), ranks = List<Int>()
    for batch in job * batches_per_job..(job + 1) * batches_per_job {
      var rng = random.stream(seed, batch)
      for _ in batch..samples by batch_count {
        ranks.push(rng.below(maps.total()))
        if ranks.size == crowd_size { found.judge(maps, gateway, edit ranks) }
      }
    }

    found.judge(maps, gateway, edit ranks)
    found
  })

  var whole = Findings.empty(maps)
  for found in jobs {
    for seats, count in found.tally { whole.add(seats, count, found.firsts[seats]) }
  }

  best = whole.tally.find_last_where(count => count > 0) else panic("there's at least one sample")
  Survey { tally: whole.tally, slyest: maps.map_at(whole.firsts[best]) }
}

fn Findings.empty(maps: Atlas) -> Findings {
  outcomes = maps.kingdom.law.districts + 1
  Findings { tally: List.filled(outcomes, 0), firsts: List.filled(outcomes, 0) }
}

// Adds the maps with these numbers, and empties the list.
fn Findings.judge(edit self, maps: Atlas, gateway: Gateway, edit ranks: List<Int>) {
  proved require gateway.is_of(maps.diagram)

  for i, seats in crowd.seats(maps, gateway, ranks) { @add(seats, 1, ranks[i]) }
  ranks.clear()
}

fn Findings.add(edit self, seats: Size, count: Size, first: Int) {
  if @tally[seats] == 0 { @firsts[seats] = first }
  @tally[seats] += count
}

pub fn Survey.samples(self) -> Int { @at_least(0) }

// Returns how many of the maps won this many seats or more.
pub fn Survey.at_least(self, seats: Size) -> Int { @tally[min(seats, @tally.size)..].sum() }

// Returns the most seats that any of the maps won.
pub fn Survey.best(self) -> Size {
  @tally.find_last_where(count => count > 0) else panic("a survey has at least one map")
}

// How rarely a random map does as well: `matched` of the `samples` did.
pub data Slyness { matched: Int, samples: Int }

pub fn Survey.slyness(self, seats: Size) -> Slyness {
  // A random map that wins just as many seats is a match.
  claim result.samples == @tally.sum()
  claim result.matched == @tally.sum() - @tally.first_items(seats).sum()

  Slyness { matched: @at_least(seats), samples: @samples() }
}

pub proof fn more_seats_are_no_less_sly(survey: Survey, fewer: Size, more: Size) {
  require fewer <= more
  claim survey.slyness(more).matched <= survey.slyness(fewer).matched
  claim survey.slyness(more).samples == survey.slyness(fewer).samples
  claim if survey.slyness(more).rank() returns higher
      and survey.slyness(fewer).rank() returns lower {
    higher.rarity >= lower.rarity
  }
}

// A rank is earned by a map that's matched by no more than one random map in `rarity`.
table Rank   | rarity: Int | title: Str {
  clerk      | 1           | "Honest Clerk"
  courtier   | 3           | "Knowing Courtier"
  fox        | 20          | "Sly Fox"
  schemer    | 300         | "Arch Schemer"
  salamander | 5000        | "Royal Salamander"
}

fn Slyness.rank(self) -> Rank {
  // No title says that a map is rarer than it was found to be, or than the sample could show.
  claim @matched * result.rarity <= @samples and result.rarity <= @samples
  claim every higher in Rank.all {
    higher.rarity <= result.rarity
      or @samples < higher.rarity
      or @samples < @matched * higher.rarity
  }

  // A map that was never matched is only known to be about as rare as one that was matched once.
  Rank.all.last_where(rank => max(@matched, 1) * rank.rarity <= @samples)
    else panic("a sample has at least one map, and no more matches than maps")
}

pub fn Slyness.title(self) -> Str { @rank().title }

// Words the estimate, with no more digits than a sample can bear.
pub fn Slyness.odds(self) -> Text {
  if @matched == 0 { return "none of {@samples.with_commas()}" }
  if @matched == @samples { return "all of {@samples.with_commas()}" }
  if @matched * 10 > @samples {
    percent = (100 * @matched + @samples / 2) / @samples
    return if percent == 100 { "over 99%" } else { "about {percent}%" }
  }

  // A handful of matches is good for one digit at most.
  digits = if @matched < 100 { 1 } else { 2 }
  "about 1 in {rounded(@samples, @matched, digits).with_commas()}"
}

// Returns the number with this many significant digits that's nearest to `above / below`.
fn rounded(above: Int, below: Int, digits: Int) -> Int {
  unit = Int(10).pow(max(u64(above / below).ilog10() + 1 - digits, 0))
  (above + below * unit / 2) / (below * unit) * unit
}

const bar_width = 20

// Returns a table with a row for each number of seats, up to one more than the best.
pub fn Survey.chart(self) -> List<Text> {
  var lines: List<Text> = ["Seats  {"Random maps".pad_end(bar_width + 10)}  As many or more"]
  for seats, count in @tally.first_items(@best() + 2) {
    bar = "█".repeat(count * bar_width / @samples()).pad_end(bar_width)
    lines.push(
      "{"{seats}".pad_start(5)}  {bar}{count.with_commas().pad_start(10)}  {@slyness(seats).odds()}"
    )
  }

  lines
}
