// Why a tally ends with the seats that the judge would give each of its maps.
part of crowd

// The Rose's voters in one slot and lane, less the Thistle's.
spec fn Tally.margin(self, slot: Int, k: Int) -> Int {
  if 0 <= slot < 8 and 0 <= k < squad_size {
    Int(@roses[slot][k]) - Int(@thistles[slot][k])
  } else {
    0
  }
}

spec fn Tally.piece(self, slot: Int, k: Int) -> u8 {
  if 0 <= slot < 8 and 0 <= k < squad_size { @together[slot][k] } else { 0 }
}

spec fn Tally.won(self, k: Int) -> Int { @seats.get(k) else 0 }

spec fn Tally.lane(self, k: Int) -> Reckoning {
  Reckoning {
    pieces: by_slot(s => @piece(s, k)),
    margins: by_slot(s => @margin(s, k)),
    won: @won(k),
  }
}

// The map that's in one lane: each parish's district and margin, and the borders that it joins.
spec data Case {
  lane: Int,
  districts: List<Int>,
  margins: List<Int>,
  joins: List<Border>,
  maps: Diagram,
  rank: Int,
}

spec fn Case.district(self, parish: Int) -> Int { @districts.get(parish) else -1 }

spec fn Case.is_valid(self) -> Bool {
  size = @districts.size
  size <= 1 << 48
    and @margins.size == size
    and linkage.are_within(@joins, size)
    and every a in 0..size {
      0 <= @districts[a] < max_districts
        and every b in 0..size { (@districts[a] == @districts[b]) == are_linked(@joins, a, b) }
    }
}

// The margin of those of a district's first `count` parishes that are marked.
spec fn Case.margin_of(self, district: Int, marked: [Bool], count: Int) -> Int {
  if count <= 0 { return 0 }
  is_counted = @district(count - 1) == district and marked.get(count - 1) == true
  @margin_of(district, marked, count - 1)
    + if is_counted { @margins.get(count - 1) else 0 } else { 0 }
}

spec fn Case.margin(self, district: Int) -> Int {
  @margin_of(district, @districts.map(_ => true), @districts.size)
}

// How far the tally has got: the parish in each slot or else -1, the parishes that have yet to
// enter, and the borders that have been joined.
spec data Scene { seated: List<Int>, waiting: List<Bool>, joins: List<Border> }

spec fn Scene.at(self, slot: Int) -> Int { @seated.get(slot) else -1 }

spec fn Scene.awaits(self, parish: Int) -> Bool { @waiting.get(parish) == true }

spec fn Scene.is_in_play(self, parish: Int) -> Bool {
  @awaits(parish) or any s in 0..8 { @at(s) == parish }
}

spec fn Case.is_open(self, scene: Scene, district: Int) -> Bool {
  opaque
  (any s in 0..8 { @district(scene.at(s)) == district })
    or any p in 0..@districts.size { scene.awaits(p) and @districts[p] == district }
}

spec fn Case.held_in(self, scene: Scene, tally: Reckoning, district: Int, slot: Int) -> Int {
  if @district(scene.at(slot)) == district { tally.margin(slot) } else { 0 }
}

spec fn Case.held(self, scene: Scene, tally: Reckoning, district: Int, slots: Int) -> Int {
  if slots <= 0 { return 0 }
  @held(scene, tally, district, slots - 1) + @held_in(scene, tally, district, slots - 1)
}

// How many of the first `count` districts are finished, and won by the Rose.
spec fn Case.seats_so_far(self, scene: Scene, count: Int) -> Int {
  if count <= 0 { return 0 }
  @seats_so_far(scene, count - 1) + Int(not @is_open(scene, count - 1) and @margin(count - 1) > 0)
}

spec fn Case.has_scene(self, scene: Scene) -> Bool {
  @is_valid()
    and scene.seated.size == 8
    and scene.waiting.size == @districts.size
    and (every s in 0..8 {
      scene.at(s) < @districts.size and not scene.awaits(scene.at(s))
    })
    and every border in scene.joins {
      @joins.has(border) and not scene.awaits(border.0) and not scene.awaits(border.1)
    }
}

spec fn Case.has_pieces(self, scene: Scene, tally: Reckoning) -> Bool {
  every s in 0..8 {
    every t in 0..8 {
      if scene.at(s) >= 0 {
        has_bit(tally.piece(s), t)
          == (scene.at(t) >= 0 and are_linked(scene.joins, scene.at(s), scene.at(t)))
      }
    }
  }
}

// Each voter of an unfinished district is in one of its slots, or has yet to enter.
spec fn Case.has_voters(self, scene: Scene, tally: Reckoning, district: Int) -> Bool {
  not @is_open(scene, district)
    or @margin(district)
      == @held(scene, tally, district, 8) + @margin_of(district, scene.waiting, @districts.size)
}

spec fn Case.is_tallied(self, scene: Scene, tally: Reckoning) -> Bool {
  opaque
  @has_scene(scene)
    and @has_pieces(scene, tally)
    and (every district in 0..max_districts { @has_voters(scene, tally, district) })
    and tally.won == @seats_so_far(scene, max_districts)
}

// Two slots may hold other margins than they did, and the rest hold the same.
proof fn held_changes(
  case: Case,
  was: Scene,
  before: Reckoning,
  scene: Scene,
  now: Reckoning,
  d: Int,
  a: Int,
  b: Int,
  slots: Int,
) {
  require a != b,
    every s in 0..slots {
      s == a or s == b or case.held_in(scene, now, d, s) == case.held_in(was, before, d, s)
    }

  claim case.held(scene, now, d, slots) - case.held(was, before, d, slots)
    == (if 0 <= a < slots {
      case.held_in(scene, now, d, a) - case.held_in(was, before, d, a)
    } else {
      0
    })
      + if 0 <= b < slots {
        case.held_in(scene, now, d, b) - case.held_in(was, before, d, b)
      } else {
        0
      }

  if slots > 0 {
    held_changes(case, was, before, scene, now, d, a, b, slots - 1)
  }
}

proof fn margin_changes(case: Case, d: Int, before: [Bool], now: [Bool], parish: Int, count: Int) {
  require every p in 0..count {
    p == parish or case.district(p) != d or (before.get(p) == true) == (now.get(p) == true)
  }

  require parish < 0 or (before.get(parish) == true and now.get(parish) != true)
  claim case.margin_of(d, before, count) - case.margin_of(d, now, count)
    == if 0 <= parish < count and case.district(parish) == d {
      case.margins.get(parish) else 0
    } else {
      0
    }

  if count > 0 { margin_changes(case, d, before, now, parish, count - 1) }
}

proof fn district_closes(case: Case, was: Scene, scene: Scene, closed: Int, count: Int) {
  require every d in 0..count {
    case.is_open(was, d) == (d == closed or case.is_open(scene, d))
  }

  require closed < 0 or not case.is_open(scene, closed)
  claim case.seats_so_far(scene, count)
    == case.seats_so_far(was, count) + Int(0 <= closed < count and case.margin(closed) > 0)

  if count > 0 { district_closes(case, was, scene, closed, count - 1) }
}

spec fn Scene.entered(self, slot: Slot, parish: Int) -> Scene {
  Scene {
    seated: range_list(0, 8).map(s => if s == slot { parish } else { @at(s) }),
    waiting: range_list(0, @waiting.size).map(p => p != parish and @awaits(p)),
    joins: @joins,
  }
}

spec fn Scene.left(self, slot: Slot) -> Scene {
  Scene { ..self, seated: range_list(0, 8).map(s => if s == slot { -1 } else { @at(s) }) }
}

proof fn parish_enters(
  case: Case,
  was: Scene,
  before: Reckoning,
  now: Reckoning,
  slot: Slot,
  parish: Int,
) {
  require case.is_tallied(was, before), was.at(slot) < 0, was.awaits(parish)
  require now.has_entered(before, slot, case.margins.get(parish) else 0)
  claim case.is_tallied(was.entered(slot, parish), now)

  (scene, size) = (was.entered(slot, parish), case.districts.size)
  unfold case.is_tallied(was, before)
  prove every s in 0..8 {
    scene.at(s) == if s == slot { parish } else { was.at(s) }
  }

  prove case.has_scene(scene)
  prove case.has_pieces(scene, now) by { linkage.links_stay_inside(was.joins, was.waiting) }

  prove every d in 0..max_districts { case.is_open(scene, d) == case.is_open(was, d) } by {
    unfold case.is_open(scene, d)
    unfold case.is_open(was, d)
  }

  prove every d in 0..max_districts { case.has_voters(scene, now, d) } by {
    held_changes(case, was, before, scene, now, d, slot, -1, 8)
    margin_changes(case, d, was.waiting, scene.waiting, parish, size)
  }
}

proof fn border_is_decided(
  case: Case,
  was: Scene,
  before: Reckoning,
  now: Reckoning,
  ends: [Slot; 2],
  joins: Bool,
  occupied: Slots,
  border: Border,
) {
  spec scene = if joins { Scene { ..was, joins: was.joins + [border] } } else { was }

  require case.is_tallied(was, before), every s in 0..8 { has_bit(occupied, s) == (was.at(s) >= 0) }
  require was.at(ends[0]) == border.0, was.at(ends[1]) == border.1, border.0 >= 0, border.1 >= 0
  require not joins or case.joins.has(border), now.has_joined(before, ends, joins, occupied)

  claim case.is_tallied(scene, now)

  if joins {
    pieces_are_joined(case, was, before, now, ends, occupied, border)
  }

  prove case.has_pieces(scene, now)
  prove every d in 0..max_districts { case.is_open(scene, d) == case.is_open(was, d) }

  prove every d in 0..max_districts { case.has_voters(scene, now, d) } by {
    held_changes(case, was, before, scene, now, d, -2, -1, 8)
  }
}

proof fn pieces_are_joined(
  case: Case,
  was: Scene,
  before: Reckoning,
  now: Reckoning,
  ends: [Slot; 2],
  occupied: Slots,
  border: Border,
) {
  require case.has_scene(was),
    case.has_pieces(was, before),
    every s in 0..8 { has_bit(occupied, s) == (was.at(s) >= 0) }
  require was.at(ends[0]) == border.0, was.at(ends[1]) == border.1, border.0 >= 0, border.1 >= 0
  require now.has_joined(before, ends, true, occupied)
  claim case.has_pieces(Scene { ..was, joins: was.joins + [border] }, now)

  (first, second) = (before.piece(ends[0]), before.piece(ends[1]))
  merged = first | second

  prove every s in 0..8 {
    every t in 0..8 {
      if was.at(s) >= 0 {
        has_bit(now.piece(s), t)
          == (was.at(t) >= 0 and are_linked(was.joins + [border], was.at(s), was.at(t)))
      }
    }
  } by {
    piece = before.piece(s)
    shared = (piece & merged).trailing_zeros()
    prove piece & merged != 0 or not (has_bit(piece, s) and has_bit(merged, s)) by bits
    linkage.linked_reach_the_same(was.joins, was.at(s), was.at(shared), border)
    if was.at(t) >= 0 {
      linkage.one_more_border(was.joins, border, case.districts.size, was.at(s), was.at(t))
    }
  }
}

// Once two pieces are joined, it makes no difference which of their slots has the margin.
proof fn margins_are_gathered(
  case: Case,
  was: Scene,
  scene: Scene,
  before: Reckoning,
  joined: Reckoning,
  ends: [Slot; 2],
  occupied: Slots,
) {
  require case.is_tallied(was, before), case.is_tallied(scene, joined), was.seated == scene.seated
  require every s in 0..8 { has_bit(occupied, s) == (was.at(s) >= 0) }
  require was.at(ends[0]) >= 0,
    was.at(ends[1]) >= 0,
    joined.has_joined(before, ends, true, occupied)
  claim case.is_tallied(scene, before.joined(ends[0], ends[1]))

  [a, b] = ends
  (now, x, y) = (before.joined(a, b), before.piece(a), before.piece(b))
  (first, second) = (x.trailing_zeros(), y.trailing_zeros())
  prove has_bit(x, a) and has_bit(y, b)
  prove first < 8
    and second < 8
    and has_bit(grown(x, x | y), first)
    and has_bit(grown(x, x | y), second) by bits
  linkage.more_borders_link_more(scene.joins, case.joins, scene.at(a), scene.at(first))
  linkage.more_borders_link_more(scene.joins, case.joins, scene.at(a), scene.at(second))
  prove case.district(scene.at(first)) == case.district(scene.at(second))
  prove every s in 0..8 { scene.at(s) < 0 or now.piece(s) == joined.piece(s) }
  prove case.has_pieces(scene, now)
  prove every d in 0..max_districts { case.has_voters(scene, now, d) } by {
    held_changes(
      case,
      scene,
      joined,
      scene,
      now,
      d,
      first,
      if first == second { -1 } else { second },
      8,
    )
  }
}

proof fn parish_leaves(
  case: Case,
  was: Scene,
  before: Reckoning,
  now: Reckoning,
  slot: Slot,
  staying: Slots,
) {
  spec scene = was.left(slot)

  require case.is_tallied(was, before), was.at(slot) >= 0, case.can_go_on(scene)
  require every s in 0..8 { has_bit(staying, s) == (s != slot and was.at(s) >= 0) }
  require now.has_left(before, slot, staying)

  claim case.is_tallied(scene, now)

  own = case.district(was.at(slot))
  heirs = before.piece(slot) & staying
  heir = heirs.trailing_zeros()
  prove every s in 0..8 {
    scene.at(s) == if s == slot { -1 } else { was.at(s) }
  }

  prove case.has_scene(scene) and case.has_pieces(scene, now)
  prove if heirs == 0 { heir == 8 } else { heir < 8 and has_bit(heirs, heir) } by bits
  if heirs == 0 {
    last_piece_is_a_district(case, scene, was.at(slot))
  } else {
    linkage.more_borders_link_more(was.joins, case.joins, was.at(slot), was.at(heir))
    prove case.district(scene.at(heir)) == own
  }

  prove every d in 0..max_districts {
    case.is_open(was, d) == ((heirs == 0 and d == own) or case.is_open(scene, d))
  }

  prove every d in 0..max_districts { case.has_voters(scene, now, d) } by {
    held_changes(case, was, before, scene, now, d, slot, heir, 8)
  }

  if heirs == 0 {
    held_changes(case, was, before, scene, now, own, slot, heir, 8)
    closed_district_holds_nothing(case, scene, now, own)
  }

  district_closes(case, was, scene, if heirs == 0 { own } else { -1 }, max_districts)
}

// No border that has yet to be joined belongs to a parish that has left.
spec fn Case.can_go_on(self, scene: Scene) -> Bool {
  every border in @joins {
    scene.joins.has(border) or (scene.is_in_play(border.0) and scene.is_in_play(border.1))
  }
}

proof fn last_piece_is_a_district(case: Case, scene: Scene, parish: Int) {
  require case.has_scene(scene),
    case.can_go_on(scene),
    0 <= parish < case.districts.size,
    not scene.awaits(parish)
  require every s in 0..8 {
    scene.at(s) < 0 or not are_linked(scene.joins, parish, scene.at(s))
  }

  claim not case.is_open(scene, case.district(parish))

  piece = range_list(0, case.districts.size).map(p => are_linked(scene.joins, parish, p))
  linkage.links_stay_inside(scene.joins, scene.waiting)

  linkage.links_stay_inside(case.joins, piece)
}

proof fn closed_district_holds_nothing(case: Case, scene: Scene, tally: Reckoning, d: Int) {
  require not case.is_open(scene, d)
  claim case.held(scene, tally, d, 8) == 0
    and case.margin_of(d, scene.waiting, case.districts.size) == 0
}

spec fn Case.is_on_route(self) -> Bool {
  @is_valid()
    and 0 <= @lane < squad_size
    and route.is_valid(@maps.steps())
    and (every step in @maps.steps() {
      0 <= step.border.0 < @districts.size and 0 <= step.border.1 < @districts.size
    })
    and @joins == numbering.joined(@maps, [], @rank, @maps.levels.size)
}

spec fn Case.has_turn(self, depth: Int, turn: Turn, word: u64) -> Bool {
  opaque
  turn.is_for(@maps.steps(), depth, @margins)
    and has_bit(word, @lane) == numbering.joins(@maps, @rank, depth)
}

spec fn Case.is_of(self, turns: [Turn], words: [u64], islands: Int) -> Bool {
  @is_on_route()
    and 0 <= @lane < squad_size
    and islands == islands_won(@maps.steps(), @margins, @margins.size)
    and turns.size == @maps.levels.size
    and words.size == turns.size
    and every depth, turn in turns { @has_turn(depth, turn, words[depth]) }
}

spec fn Case.is_ready(self, depth: Int, tally: Reckoning, turn: Turn, word: u64) -> Bool {
  @is_on_route()
    and 0 <= @lane < squad_size
    and @has_turn(depth, turn, word)
    and @is_tallied(@scene(depth), tally)
}

spec fn Case.scene(self, depth: Int) -> Scene {
  opaque
  taken = @maps.steps()[..max(0, min(depth, @maps.levels.size))]
  Scene {
    seated: range_list(0, 8).map(s => occupant(taken, s) else -1),
    waiting: range_list(0, @districts.size)
      .map(p => has_entered(@maps.steps(), p) and not has_entered(taken, p)),
    joins: numbering.joined(@maps, [], @rank, depth),
  }
}

spec fn Case.seats(self) -> Int { range_list(0, max_districts).count(d => @margin(d) > 0) }

proof fn scene_is(case: Case, depth: Int) {
  spec scene = case.scene(depth)
  spec steps = case.maps.steps()

  require case.is_on_route(), 0 <= depth <= steps.size

  claim scene.seated.size == 8 and scene.waiting.size == case.districts.size
  claim every s in 0..8 {
    if occupant(steps[..depth], s) is some(p) {
      p >= 0 and scene.at(s) == p
    } else {
      scene.at(s) == -1
    }
  }

  claim every p in 0..case.districts.size {
    scene.waiting[p] == (has_entered(steps, p) and not has_entered(steps[..depth], p))
  }

  claim scene.joins == numbering.joined(case.maps, [], case.rank, depth)

  unfold case.scene(depth)
}

proof fn route_goes_on(case: Case, depth: Int, later: Int) {
  spec scene = case.scene(depth)

  require case.is_on_route(), 0 <= depth <= later <= case.maps.levels.size
  decreases later

  claim scene.joins.is_prefix_of(numbering.joined(case.maps, [], case.rank, later))
  claim every border in numbering.joined(case.maps, [], case.rank, later) {
    scene.joins.has(border) or (scene.is_in_play(border.0) and scene.is_in_play(border.1))
  }

  scene_is(case, depth)
  if depth < later {
    route_goes_on(case, depth, later - 1)
    route.parishes_wait(case.maps.steps(), depth, later - 1)
  }
}

proof fn turn_is_taken(
  case: Case,
  depth: Int,
  turn: Turn,
  word: u64,
  before: Reckoning,
  with_first: Reckoning,
  with_both: Reckoning,
  joined: Reckoning,
  gathered: Reckoning,
  without_first: Reckoning,
  now: Reckoning,
) {
  spec a = turn.slots[0]
  spec b = turn.slots[1]
  spec k = case.lane

  require case.is_ready(depth, before, turn, word)
  require if has_bit(turn.entering, a) {
    with_first.has_entered(before, a, turn.margin(0))
  } else {
    with_first == before
  }

  require if has_bit(turn.entering, b) {
    with_both.has_entered(with_first, b, turn.margin(1))
  } else {
    with_both == with_first
  }

  require joined.has_joined(with_both, turn.slots, has_bit(word, k), turn.occupied)
  require gathered == joined or (has_bit(word, k) and gathered == with_both.joined(a, b))
  require if has_bit(turn.leaving, a) {
    without_first.has_left(gathered, a, turn.occupied & ~lanes.only(a))
  } else {
    without_first == gathered
  }

  require if has_bit(turn.leaving, b) {
    now.has_left(without_first, b, turn.occupied & ~turn.leaving)
  } else {
    now == without_first
  }

  claim case.is_tallied(case.scene(depth + 1), now)

  unfold case.has_turn(depth, turn, word)
  (steps, was, next) = (case.maps.steps(), case.scene(depth), case.scene(depth + 1))
  border = steps[depth].border
  scene_moves_on(case, depth)

  first = if has_bit(turn.entering, a) { was.entered(a, border.0) } else { was }
  if has_bit(turn.entering, a) { parish_enters(case, was, before, with_first, a, border.0) }
  both = if has_bit(turn.entering, b) { first.entered(b, border.1) } else { first }
  if has_bit(turn.entering, b) {
    parish_enters(case, first, with_first, with_both, b, border.1)
  }

  prove every s in 0..8 {
    both.at(s) == if s == a { border.0 } else if s == b { border.1 } else { was.at(s) }
  }

  prove both.waiting == next.waiting

  whole = Scene { ..both, joins: next.joins }
  border_is_decided(
    case,
    both,
    with_both,
    joined,
    turn.slots,
    has_bit(word, k),
    turn.occupied,
    border,
  )
  prove case.is_tallied(whole, joined)
  if gathered != joined {
    margins_are_gathered(case, both, whole, with_both, joined, turn.slots, turn.occupied)
  }

  rest = if has_bit(turn.leaving, a) { whole.left(a) } else { whole }
  prove every s in 0..8 {
    rest.at(s) == if s == a and has_bit(turn.leaving, a) { -1 } else { both.at(s) }
  }

  prove next == if has_bit(turn.leaving, b) { rest.left(b) } else { rest }
  prove case.can_go_on(rest)

  if has_bit(turn.leaving, a) {
    parish_leaves(case, whole, gathered, without_first, a, turn.occupied & ~lanes.only(a))
  }

  if has_bit(turn.leaving, b) {
    parish_leaves(case, rest, without_first, now, b, turn.occupied & ~turn.leaving)
  }
}

proof fn scene_moves_on(case: Case, depth: Int) {
  spec steps = case.maps.steps()
  spec was = case.scene(depth)
  spec next = case.scene(depth + 1)

  require case.is_on_route(), 0 <= depth < steps.size

  claim was.seated.size == 8 and next.seated.size == 8 and next.waiting.size == was.waiting.size
  claim every s in 0..8 {
    (was.at(s) >= 0) == (occupant(steps[..depth], s) is not none)
  }

  claim was.is_followed_by(steps[depth], next)
  claim if numbering.joins(case.maps, case.rank, depth) {
    next.joins == was.joins + [steps[depth].border] and case.joins.has(steps[depth].border)
  } else {
    next.joins == was.joins
  }

  claim case.can_go_on(next) and linkage.are_within(case.joins, case.districts.size)

  scene_is(case, depth)
  scene_is(case, depth + 1)
  route.parishes_wait(steps, depth, depth)
  route_goes_on(case, depth + 1, steps.size)
  prove steps[..depth + 1][..depth] == steps[..depth]
  prove steps[..depth + 1] == steps[..depth] + [steps[depth]]
}

spec fn Scene.is_followed_by(self, step: Step, next: Scene) -> Bool {
  ((a, b), (first, second)) = (step.slots, step.border)
  a != b
    and first != second
    and first >= 0
    and second >= 0
    and @awaits(first) == has_bit(step.entering, a)
    and @awaits(second) == has_bit(step.entering, b)
    and @at(a) == (if @awaits(first) { -1 } else { first })
    and @at(b) == (if @awaits(second) { -1 } else { second })
    and (every p in 0..next.waiting.size {
      next.waiting[p] == (@awaits(p) and p != first and p != second)
    })
    and every s in 0..8 {
      (s == a or s == b or not (has_bit(step.entering, s) or has_bit(step.leaving, s)))
        and next.at(s)
          == if has_bit(step.leaving, s) {
            -1
          } else if s == a {
            first
          } else if s == b {
            second
          } else {
            @at(s)
          }
    }
}

// The scene in which nothing has happened, except to the islands among the first `count` parishes.
spec fn Case.with_islands(self, count: Int) -> Scene {
  Scene {
    seated: range_list(0, 8).map(_ => -1),
    waiting: range_list(0, @districts.size).map(p => p >= count or has_entered(@maps.steps(), p)),
    joins: [],
  }
}

proof fn islands_are_districts(case: Case, tally: Reckoning, count: Int) {
  spec scene = case.with_islands(count)
  spec size = case.districts.size

  require case.is_on_route(), 0 <= count <= size
  decreases count

  claim case.seats_so_far(scene, max_districts)
    == islands_won(case.maps.steps(), case.margins, count)
  claim every d in 0..max_districts {
    not case.is_open(scene, d) or case.margin(d) == case.margin_of(d, scene.waiting, size)
  }

  if count == 0 {
    prove scene.waiting == case.districts.map(_ => true)
    prove every d in 0..max_districts { case.is_open(scene, d) or case.margin(d) == 0 }

    return
  }

  (was, parish) = (case.with_islands(count - 1), count - 1)
  islands_are_districts(case, tally, parish)
  if has_entered(case.maps.steps(), parish) {
    prove scene == was
    return
  }

  own = case.districts[parish]
  island_is_alone(case, parish)
  prove every d in 0..max_districts {
    case.is_open(was, d) == (d == own or case.is_open(scene, d))
      and (d != own or not case.is_open(scene, d))
  }

  prove every d in 0..max_districts {
    case.margin_of(d, was.waiting, size)
      == case.margin_of(d, scene.waiting, size) + if d == own { case.margins[parish] } else { 0 }
  } by {
    margin_changes(case, d, was.waiting, scene.waiting, parish, size)
  }

  closed_district_holds_nothing(case, scene, tally, own)
  district_closes(case, was, scene, own, max_districts)
}

proof fn island_is_alone(case: Case, parish: Int) {
  require case.is_on_route(),
    0 <= parish < case.districts.size,
    not has_entered(case.maps.steps(), parish)
  claim every p, district in case.districts { p == parish or district != case.districts[parish] }

  route_goes_on(case, 0, case.maps.levels.size)
  prove not case.scene(0).is_in_play(parish)
  linkage.links_stay_inside(case.joins, range_list(0, case.districts.size).map(p => p == parish))
}

proof fn tally_begins(case: Case, tally: Reckoning) {
  require case.is_on_route(),
    tally.won == islands_won(case.maps.steps(), case.margins, case.margins.size)
  claim case.is_tallied(case.scene(0), tally)

  scene = case.scene(0)
  prove scene == case.with_islands(case.districts.size)
  islands_are_districts(case, tally, case.districts.size)
}

proof fn tally_ends(case: Case, tally: Reckoning) {
  spec scene = case.scene(case.maps.levels.size)

  require case.is_on_route(), case.is_tallied(scene, tally)

  claim tally.won == case.seats()

  prove case.maps.steps()[..case.maps.levels.size] == case.maps.steps()
  prove every d in 0..max_districts { not case.is_open(scene, d) }

  prove every count in 0..max_districts + 1 {
    case.seats_so_far(scene, count) == range_list(0, count).count(d => case.margin(d) > 0)
  }
}

spec fn Case.is_map_at(self, maps: Atlas, rank: Int, lane: Int) -> Bool {
  @is_on_route()
    and @lane == lane
    and @rank == rank
    and @maps == maps.diagram
    and @margins == margins_of(maps.kingdom)
}

pub proof fn reckoning_is_judged(maps: Atlas, turns: [Turn], islands: Int, rank: Int) {
  spec end = reckoning.of_map(maps.diagram, turns, islands, rank, turns.size)

  require course.is_course(maps, turns, islands)

  claim wins(maps, rank, end.won)

  prove every case: Case {
    if case.is_map_at(maps, rank, 0) { end.won == case.seats() }
  } by {
    reckoning_is_tallied(case, turns, islands, turns.size)
    tally_ends(case, end)
  }

  cases_are_judged(maps, rank, 0, end.won)
}

proof fn reckoning_is_tallied(case: Case, turns: [Turn], islands: Int, depth: Int) {
  spec steps = case.maps.steps()
  spec now = reckoning.of_map(case.maps, turns, islands, case.rank, depth)

  require case.is_on_route(), case.lane == 0, 0 <= depth <= turns.size, turns.size == steps.size
  require every d, turn in turns { turn.is_for(steps, d, case.margins) }
  require islands == islands_won(steps, case.margins, case.margins.size)
  decreases depth

  claim case.is_tallied(case.scene(depth), now)

  if depth == 0 {
    tally_begins(case, now)
    return
  }

  reckoning_is_tallied(case, turns, islands, depth - 1)
  before = reckoning.of_map(case.maps, turns, islands, case.rank, depth - 1)
  reckoning_takes_turn(case, depth - 1, turns[depth - 1], before)
}

proof fn reckoning_takes_turn(case: Case, depth: Int, turn: Turn, before: Reckoning) {
  spec joins = numbering.joins(case.maps, case.rank, depth)

  require case.is_on_route(), case.lane == 0, case.is_tallied(case.scene(depth), before)
  require turn.is_for(case.maps.steps(), depth, case.margins)

  claim case.is_tallied(case.scene(depth + 1), before.after(turn, joins))

  [a, b] = turn.slots
  word: u64 = if joins { 1 } else { 0 }
  with_first = before.entered(turn, 0)
  with_both = with_first.entered(turn, 1)
  gathered = if joins { with_both.joined(a, b) } else { with_both }
  pieces: [u8; 8] =
    by_slot(s => if has_bit(turn.occupied, s) { gathered.piece(s) } else { with_both.piece(s) })

  joined = if joins { Reckoning { ..with_both, pieces } } else { with_both }
  (others, staying) = (turn.occupied & ~lanes.only(a), turn.occupied & ~turn.leaving)
  without_first = if has_bit(turn.leaving, a) { gathered.left(a, others) } else { gathered }
  now = if has_bit(turn.leaving, b) { without_first.left(b, staying) } else { without_first }
  reckoning.left_has_left(gathered, a, others)
  reckoning.left_has_left(without_first, b, staying)
  prove not has_bit(others, a) and not (has_bit(turn.leaving, b) and has_bit(staying, b)) by bits
  prove now == before.after(turn, joins)
  turn_is_taken(
    case, depth, turn, word, before, with_first, with_both, joined, gathered, without_first, now,
  )
}

proof fn lane_is_judged(
  maps: Atlas,
  rank: Int,
  lane: Int,
  turns: [Turn],
  words: [u64],
  islands: Int,
  count: Int,
) {
  spec steps = maps.diagram.steps()
  spec margins = margins_of(maps.kingdom)

  require 0 <= lane < squad_size, turns.size == steps.size, words.size == steps.size
  require every d, turn in turns { turn.is_for(steps, d, margins) }
  require every d, word in words {
    has_bit(word, lane) == numbering.joins(maps.diagram, rank, d)
  }

  require islands == islands_won(steps, margins, margins.size)
  require every case: Case {
    if case.is_of(turns, words, islands) and case.lane == lane { count == case.seats() }
  }

  claim wins(maps, rank, count)

  cases_are_judged(maps, rank, lane, count)
}

proof fn cases_are_judged(maps: Atlas, rank: Int, lane: Int, count: Int) {
  spec steps = maps.diagram.steps()
  spec margins = margins_of(maps.kingdom)

  require 0 <= lane < squad_size
  require every case: Case {
    if case.is_map_at(maps, rank, lane) { count == case.seats() }
  }

  claim wins(maps, rank, count)

  prove every plan: Plan {
    if maps.is_map_at([], rank, plan) {
      count == range_list(0, max_districts).count(d => rules.is_won(maps.kingdom, plan, d))
    }
  } by {
    case = Case {
      lane,
      districts: plan.map(place => if place is some(district) { Int(district) } else { -1 }),
      margins,
      joins: numbering.joined(maps.diagram, [], rank, steps.size),
      maps: maps.diagram,
      rank,
    }

    prove every d in 0..steps.size + 1 {
      linkage.are_within(numbering.joined(maps.diagram, [], rank, d), plan.size)
    }

    prove every d in 0..max_districts {
      (case.margin(d) > 0) == rules.is_won(maps.kingdom, plan, d)
    } by {
      margin_is_the_judges(case, maps.kingdom, plan, d, plan.size)
    }
  }
}

proof fn margin_is_the_judges(case: Case, realm: Kingdom, plan: Plan, d: Int, count: Int) {
  require case.margins == margins_of(realm),
    plan.size == realm.parishes.size,
    0 <= d,
    0 <= count <= plan.size
  require case.districts
    == plan.map(place => if place is some(district) { Int(district) } else { -1 })
  decreases count
  claim case.margin_of(d, case.districts.map(_ => true), count) * realm.unit
    == rules.roses_in(realm.parishes, plan, d, count)
      - rules.thistles_in(realm.parishes, plan, d, count)

  if count > 0 { margin_is_the_judges(case, realm, plan, d, count - 1) }
}
