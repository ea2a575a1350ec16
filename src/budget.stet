// The memory budget, and the reasons for which a kingdom is refused.

pub const mebibyte = 1 << 20

pub type Refusal =
  | out_of_memory(Size)
  | drawing_too_large(Size)
  | frontier_too_wide
  | districts_too_populous(most: Size, limit: Size)
  | too_many_nodes
  | too_many_maps
  | best_too_large(Size)
  | best_too_slow

pub Refusal is Shown {
  fn text(self) -> LogLine {
    match self {
      :out_of_memory(limit) => "its diagram outgrows the memory budget of {limit / mebibyte} MiB"
      :drawing_too_large(limit) =>
        "its drawing outgrows the memory budget of {limit / mebibyte} MiB"
      :frontier_too_wide => "it's too wide, as every sweep has over 8 parishes on its frontier"
      :districts_too_populous(most, limit) =>
        "a district may have {most} people, and the counters stop at {limit}"
      :too_many_nodes => "its diagram has more nodes than 32 bits can number"
      :too_many_maps => "it has over 9 quintillion maps, which is more than the counters hold"
      :best_too_large(limit) =>
        "the search for its best map outgrows the memory budget of {limit / mebibyte} MiB"
      :best_too_slow => "the search for its best map would take too long"
    }
  }
}

// Memory is paid for before it's allocated, so a refusal comes in time. `peak` is the least limit
// that would have been enough so far.
pub type Budget {
  pub readonly limit: Size,
  pub readonly used: Size = 0,
  pub readonly peak: Size = 0,
}
  claim @used <= @peak <= @limit

pub fn Budget.new(limit: Size) -> Budget { Budget { limit } }

pub fn Budget.spend(edit self, bytes: Size) {
  claim fails == (old @used + bytes > old @limit)
  claim @limit == old @limit
  claim @used == if succeeds { old @used + bytes } else { old @used }

  if bytes > @limit - @used { fail Refusal.out_of_memory(@limit) }
  @used += bytes
  @peak = max(@peak, @used)
}

pub fn Budget.refund(edit self, bytes: Size) {
  require bytes <= @used
  claim @limit == old @limit and @used == old @used - bytes

  @used -= bytes
}

// Runs some jobs in order, and as many at once as there's room for. Job i may need `worst[i]` bytes
// while it runs. `run` does the jobs from one number up to another, and returns how much
// each has left in use. The peak is what it would be if they ran one at a time.
pub inline fn Budget.run_jobs<E>(
  edit self,
  worst: [Size],
  run: fn(Int, Int) -> List<Size> fails E,
) {
  claim @limit == old @limit
  claim if worst.sum() <= old @limit - old @used { never fails Refusal }

  // No job is skipped or run twice.
  claim before Budget.run_turn(_, _, start, _, _) {
    (start == 0 and not Budget.run_turn called) or last Budget.run_turn(end: start) returned _
  }

  claim if succeeds and worst.size > 0 { last Budget.run_turn(end: worst.size) returned _ }

  var start = 0
  while start < worst.size {
    invariant @limit == old @limit and @used <= old @used + worst[..start].sum()
    invariant (start == 0 and not Budget.run_turn called)
      or last Budget.run_turn(end: start) returned _

    end = start + @jobs_that_fit(worst[start..])
    if end == start { fail Refusal.out_of_memory(@limit) }
    @run_turn(worst, start, end, run)
    start = end
  }
}

// Returns how many of the first jobs there's room to run at once.
fn Budget.jobs_that_fit(self, worst: [Size]) -> Size {
  claim result <= worst.size and worst[..result].sum() <= @limit - @used
  claim result == worst.size or worst[..result + 1].sum() > @limit - @used

  var room = @limit - @used
  for i, bytes in worst {
    if bytes > room { return i }
    room -= bytes
  }

  worst.size
}

inline fn Budget.run_turn<E>(
  edit self,
  worst: [Size],
  start: Size,
  end: Size,
  run: fn(Int, Int) -> List<Size> fails E,
) {
  require start <= end <= worst.size

  // There's room even if all of these jobs are at their worst together.
  proved require worst[start..end].sum() <= @limit - @used
  claim never fails Refusal
  claim @limit == old @limit and @used <= old @used + worst[start..end].sum()

  kept = run(start, end)
  for i, bytes in worst[start..end] {
    invariant @limit == old @limit and @used <= old @used + worst[start..start + i].sum()

    if kept[i] > bytes { panic("a job's worst case covers what it keeps") }
    @spend(bytes)
    @refund(bytes - kept[i])
  }
}

test "jobs run at once if there's room, and else in turns" {
  (limit, expected) = each((100, [(0, 3)].list()), (99, [(0, 2), (2, 3)].list()))
  var budget = Budget.new(limit), turns = List<(Int, Int)>()
  budget.run_jobs([50, 5, 45], (start, end) => {
    turns.push((start, end))
    List.filled(end - start, 5)
  })

  expect turns == expected and budget.used == 15 and budget.peak == 55
}

test "a job that there's no room for isn't begun" {
  var budget = Budget.new(54), last = 0
  expect budget.run_jobs([50, 5, 45], (start, end) => {
    last = end
    List.filled(end - start, 5)
  }) fails :out_of_memory(54)

  expect last == 2
}

test "a budget can be spent to its last byte, and again after a refund" {
  var budget = Budget.new(100)
  budget.spend(100)
  expect budget.spend(1) fails :out_of_memory(100)
  budget.refund(60)
  budget.spend(10)
  expect budget.used == 50 and budget.peak == 100
}
