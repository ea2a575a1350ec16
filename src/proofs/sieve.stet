// Why sifting a state leaves it the same endings.
part of sieve

// A piece with room for this many more people would be a legal district with this gain.
spec fn is_legal_gain(gains: Gains, headcount: Headcount, room: Int, gain: Int) -> Bool {
  has_bit(gains, gain) and headcount.fewest <= headcount.most - room + gain <= headcount.most
}

spec fn is_fair_raise(gains: Gains, headcount: Headcount, room: Int, raise: Int) -> Bool {
  if room == gain_limit { return raise == 0 }
  (raise == hopeless or raise <= room) and every gain in 0..gain_limit {
    is_legal_gain(gains, headcount, room, gain)
      == (raise != hopeless and is_legal_gain(gains, headcount, room - raise, gain))
  }
}

spec fn Piece.is_planned(self, row: Int, pairs: [Pair], headcount: Headcount) -> Bool {
  (every room, raise in @raises { is_fair_raise(@gains, headcount, room, raise) })
    and every flag, pair in pairs {
      has_bit32(@flags, flag) == (pair.first == row or pair.second == row)
    }
}

spec fn State.of(people: [Row], flags: [Row], lane: Int) -> State {
  State {
    people: people.map(row => Int(row.get(lane) else 0)),
    flags: range_list(0, 32).map(flag => group.is_flagged(flags, flag, lane)),
  }
}

// What `separate` makes of a state.
spec fn Sieve.separated(self, state: State) -> State {
  flags = range_list(0, 32).map(flag => {
    state.flags.get(flag) == true
      or (@pairs.get(flag) is some(pair) and pair.is_too_large(state.people))
  })

  State { ..state, flags }
}

spec fn Pair.is_too_large(self, people: [Int]) -> Bool {
  min((people.get(@first) else 0) + (people.get(@second) else 0), 255) > @most
}

spec fn Sieve.is_alone(self, state: State, row: Int) -> Bool {
  piece = @pieces.get(row) else return false
  every flag in 0..32 {
    not has_bit32(piece.flags, flag) or state.flags.get(flag) == true
  }
}

spec fn Sieve.raise(self, state: State, row: Int) -> Int {
  if not @is_alone(state, row) { return 0 }
  @pieces[row].raises[max(min(@headcount.most - (state.people.get(row) else 0), gain_limit), 0)]
}

// What `settle` makes of a state.
spec fn Sieve.settled(self, state: State) -> State {
  people = range_list(0, state.people.size)
    .map(row => min((state.people.get(row) else 0) + @raise(state, row), 255))
  State { ..state, people }
}

spec fn Sieve.useful(self, state: State) -> [Int] {
  range_list(0, state.people.size).map(row => {
    people = state.people.get(row) else 0
    if @is_alone(state, row) { min(people, @headcount.fewest) } else { people }
  })
}

spec fn Sieve.loners(self, state: State) -> [Int] {
  range_list(0, state.people.size).map(row => Int(@is_alone(state, row)))
}

// Whether `settle` drops a state.
spec fn Sieve.drops(self, state: State) -> Bool {
  count = state.people.size
  (any row in 0..count { @raise(state, row) == hopeless })
    or @loners(state).sum() + Int(any row in 0..count { not @is_alone(state, row) })
      > @layout.shape.districts_left
    or @useful(state).sum() < @total.0
    or @settled(state).people.sum() > @total.1
}

// The sums are those of a state's first `count` pieces.
spec fn Sums.are_of(self, sieve: Sieve, state: State, lane: Int, count: Int) -> Bool {
  0 <= lane < block_size
    and 0 <= count <= state.people.size
    and @alone[lane] == sieve.loners(state)[..count].sum()
    and (@some_may_join[lane] != 0) == (any row in 0..count { not sieve.is_alone(state, row) })
    and @useful[lane] == sieve.useful(state)[..count].sum()
    and @total[lane] == sieve.settled(state).people[..count].sum()
}

proof fn shares_compare(ending: Ending, fewer: [Int], more: [Int], district: Int, count: Int) {
  require every row in 0..count {
    ending.share_of(fewer, district, row) <= ending.share_of(more, district, row)
  }

  claim ending.share(fewer, district, count) <= ending.share(more, district, count)
}

proof fn share_has_two(ending: Ending, amounts: [Int], district: Int, a: Int, b: Int, count: Int) {
  require a != b, every amount in amounts { amount >= 0 }
  claim ending.share(amounts, district, count)
    >= (if 0 <= a < count { ending.share_of(amounts, district, a) } else { 0 })
      + if 0 <= b < count { ending.share_of(amounts, district, b) } else { 0 }

  if count > 0 { share_has_two(ending, amounts, district, a, b, count - 1) }
}

proof fn share_is_one(ending: Ending, amounts: [Int], district: Int, only: Int, count: Int) {
  require every row in 0..count { row == only or ending.share_of(amounts, district, row) == 0 }
  claim ending.share(amounts, district, count)
    == if 0 <= only < count { ending.share_of(amounts, district, only) } else { 0 }

  if count > 0 { share_is_one(ending, amounts, district, only, count - 1) }
}

spec fn Ending.shares(self, amounts: [Int], districts: Int, count: Int) -> Int {
  if districts <= 0 {
    0
  } else {
    @shares(amounts, districts - 1, count) + @share(amounts, districts - 1, count)
  }
}

proof fn shares_add_up(ending: Ending, amounts: [Int], count: Int) {
  require 0 <= count <= amounts.size, ending.has_pieces(amounts.size)
  decreases count
  claim ending.shares(amounts, ending.gains.size, count) == amounts[..count].sum()

  if count == 0 {} else {
    shares_add_up(ending, amounts, count - 1)
    prove every d in 0..ending.gains.size + 1 {
      ending.shares(amounts, d, count)
        == ending.shares(amounts, d, count - 1)
          + if ending.districts[count - 1] < d { amounts[count - 1] } else { 0 }
    }
  }
}

// A bound on each district is a bound on all of them together.
proof fn totals_are_bounded(ending: Ending, amounts: [Int], gains: [Int], low: Int, high: Int) {
  require ending.has_pieces(amounts.size), gains.size == ending.gains.size
  require every d, gain in gains { low <= ending.share(amounts, d, amounts.size) + gain <= high }
  claim gains.size * low <= amounts.sum() + gains.sum() <= gains.size * high

  shares_add_up(ending, amounts, amounts.size)
  prove every d in 0..gains.size + 1 {
    d * low <= ending.shares(amounts, d, amounts.size) + gains[..d].sum() <= d * high
  }
}

proof fn separating_keeps_endings(sieve: Sieve, state: State, ending: Ending) {
  require state.fits(sieve)
  claim sieve.has_ending(state, ending) == sieve.has_ending(sieve.separated(state), ending)

  if sieve.has_ending(state, ending) {
    prove every pair in sieve.pairs {
      if pair.first != pair.second and ending.joins(pair, sieve.headcount) {
        not pair.is_too_large(state.people)
      }
    } by {
      share_has_two(
        ending,
        state.people,
        ending.districts[pair.first],
        pair.first,
        pair.second,
        state.people.size,
      )
    }
  }
}

spec fn State.fits(self, sieve: Sieve) -> Bool {
  @people.size == sieve.pieces.size
    and @flags.size == 32
    and every people in @people { 0 <= people <= 255 }
}

// The amounts differ only for pieces that are alone, and each of those has a district to itself.
proof fn only_loners_differ(sieve: Sieve, state: State, ending: Ending, amounts: [Int], d: Int) {
  spec count = state.people.size

  require state.fits(sieve), sieve.allows(state.flags, ending), amounts.size == count
  require every row in 0..count {
    sieve.is_alone(state, row) or amounts[row] == state.people[row]
  }

  claim ending.share(amounts, d, count) == ending.share(state.people, d, count)
    or any row in 0..count {
      sieve.is_alone(state, row)
        and ending.districts[row] == d
        and ending.is_sole(row)
        and ending.share(amounts, d, count) == amounts[row]
        and ending.share(state.people, d, count) == state.people[row]
    }

  if range_list(0, count)
        .first_where(row => sieve.is_alone(state, row) and ending.districts.get(row) == d)
      is some(row) {
    loner_is_sole(sieve, state, ending, row)
    share_is_one(ending, amounts, d, row, count)
    share_is_one(ending, state.people, d, row, count)
  } else {
    prove every row in 0..count { not sieve.is_alone(state, row) or ending.districts[row] != d }

    shares_compare(ending, amounts, state.people, d, count)
  }
}

proof fn loner_is_sole(sieve: Sieve, state: State, ending: Ending, row: Int) {
  require sieve.allows(state.flags, ending), sieve.is_alone(state, row)
  claim ending.is_sole(row)
}

proof fn raising_keeps_endings(sieve: Sieve, state: State, ending: Ending) {
  require state.fits(sieve),
    every row in 0..state.people.size { sieve.raise(state, row) != hopeless }
  claim sieve.has_ending(state, ending) == sieve.has_ending(sieve.settled(state), ending)

  (raised, count) = (sieve.settled(state).people, state.people.size)
  if sieve.allows(state.flags, ending) {
    prove every row in 0..count {
      gain = ending.gains[ending.districts[row]]
      not ending.is_sole(row)
        or sieve.headcount.allows(raised[row] + gain)
          == sieve.headcount.allows(state.people[row] + gain)
    }

    prove every d, gain in ending.gains {
      sieve.headcount.allows(ending.share(raised, d, count) + gain)
        == sieve.headcount.allows(ending.share(state.people, d, count) + gain)
    } by {
      only_loners_differ(sieve, state, ending, raised, d)
    }
  }
}

proof fn raise_is_fair(sieve: Sieve, state: State, row: Int, gain: Int) {
  require state.fits(sieve), 0 <= row < state.people.size
  claim if outlook.may_gain(sieve.pieces[row].gains, gain) {
    sieve.headcount.allows(state.people[row] + gain)
      == (sieve.raise(state, row) != hopeless
        and sieve.headcount.allows(sieve.settled(state).people[row] + gain))
  }
}

proof fn state_with_an_ending_is_kept(sieve: Sieve, state: State, ending: Ending) {
  require state.fits(sieve), sieve.has_ending(state, ending)
  claim not sieve.drops(state)

  (count, fewest, most) =
    (state.people.size, Int(sieve.headcount.fewest), Int(sieve.headcount.most))
  prove every row in 0..count { sieve.raise(state, row) != hopeless } by {
    loner_is_sole(sieve, state, ending, row)
    share_is_one(ending, state.people, ending.districts[row], row, count)
    raise_is_fair(sieve, state, row, ending.gains[ending.districts[row]])
  }

  raising_keeps_endings(sieve, state, ending)
  totals_are_bounded(ending, sieve.settled(state).people, ending.gains, fewest, most)

  prove every d, gain in ending.gains {
    fewest <= ending.share(sieve.useful(state), d, count) + gain <= most
  } by {
    only_loners_differ(sieve, state, ending, sieve.useful(state), d)
  }

  totals_are_bounded(ending, sieve.useful(state), ending.gains, fewest, most)

  loners_have_room(sieve, state, ending, -1)
  prove every row in 0..count {
    sieve.is_alone(state, row) or sieve.loners(state).sum() < ending.gains.size
  } by {
    loners_have_room(sieve, state, ending, row)
  }
}

// The pieces that are alone need a district each, and any `other` piece needs one more.
proof fn loners_have_room(sieve: Sieve, state: State, ending: Ending, other: Int) {
  require state.fits(sieve),
    sieve.allows(state.flags, ending),
    other < state.people.size,
    not sieve.is_alone(state, other)
  claim sieve.loners(state).sum() + Int(other >= 0) <= ending.gains.size

  count = state.people.size
  marks = if other < 0 { sieve.loners(state) } else { sieve.loners(state).with_item_at(other, 1) }

  prove every row in 0..count { not sieve.is_alone(state, row) or ending.is_sole(row) }

  prove every d in 0..ending.gains.size { 0 <= ending.share(marks, d, count) <= 1 } by {
    only = range_list(0, count).first_where(row => ending.share_of(marks, d, row) != 0) else -1

    // No district has a share in two of the marked rows.
    prove every row in 0..count { row == only or ending.share_of(marks, d, row) == 0 } by {
      prove range_list(0, count)[row] == row
    }

    share_is_one(ending, marks, d, only, count)
  }

  totals_are_bounded(ending, marks, ending.gains.map(_ => 0), 0, 1)
}

proof fn sifting_keeps_endings(sieve: Sieve, state: State, ending: Ending) {
  spec apart = sieve.separated(state)

  require state.fits(sieve)

  claim sieve.has_ending(state, ending)
    == (not sieve.drops(apart) and sieve.has_ending(sieve.settled(apart), ending))

  separating_keeps_endings(sieve, state, ending)
  if sieve.has_ending(apart, ending) { state_with_an_ending_is_kept(sieve, apart, ending) }
  if not sieve.drops(apart) { raising_keeps_endings(sieve, apart, ending) }
}
