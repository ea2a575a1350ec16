// How the frontier is connected, which is all that a state has apart from its populations.
//
// Each border is either joined, so that it lies inside a district, or cut. The joins so far have
// gathered the frontier's parishes into *pieces*. Millions of states share a few hundred shapes, so
// a decision is worked out here once for each shape, and not for each state.
import ./lanes { Slot, Slots, slot_count }
import ./route { Stage, Step }

// Unused slots are all zeros and pieces have no names, so equal shapes have equal bits.
pub data Shape {
  // Lane i has the slots that are in the same piece as slot i, including i.
  together: u64 = 0,

  // Lane i has the slots whose pieces have a cut border with slot i's piece, and so can never join
  // it. Without this, a district could have a cut inside it, and its map would be counted twice.
  apart: u64 = 0,

  // The districts that are still growing or haven't begun.
  districts_left: Int,
}

// The pieces don't overlap, and it's whole pieces that are apart, each from the other.
pub spec fn Shape.is_valid(self) -> Bool {
  every a in 0..8 {
    every b in 0..8 {
      @is_together(a, b) == @is_together(b, a)
        and @is_apart(a, b) == @is_apart(b, a)
        and if @is_together(a, b) {
          not @is_apart(a, b) and every c in 0..8 {
            @is_together(a, c) == @is_together(b, c) and @is_apart(a, c) == @is_apart(b, c)
          }
        }
    }
  }
}

pub type Decision = cut | join

// One way to decide a stage's borders. `joins` has a bit for each that it joins, and `whole` is the
// shape that results, before any parish has left the frontier.
pub data Branch { joins: u32, whole: Shape }

// Returns the branches that break no rule of connection, in the order of their maps.
pub fn Shape.branches(self, stage: Stage) -> List<Branch> {
  var found = List<Branch>(), whole = self
  whole.together |= lanes.mask(stage.entering) & lanes.diagonal
  Branch { joins: 0, whole }.grow(stage.steps, 0, edit found)
  found
}

fn Branch.grow(self, steps: [Step], decided: Int, edit found: List<Branch>) {
  step = steps.get(decided) else return found.push(self)
  for decision in Decision.all {
    whole = @whole.after(step.slots, decision) else continue
    joins = @joins | (u32(Int(decision is :join)) << decided)
    Branch { joins, whole }.grow(steps, decided + 1, edit found)
  }
}

// Returns none if the decision would put a cut inside a piece.
fn Shape.after(self, ends: (Slot, Slot), decision: Decision) -> Shape? {
  spec is_ready = @is_valid() and @is_together(ends.0, ends.0) and @is_together(ends.1, ends.1)
  claim if is_ready {
    (result is none)
      == if decision is :cut { @is_together(ends.0, ends.1) } else { @is_apart(ends.0, ends.1) }
  }

  claim if is_ready and result is some(next) {
    next.is_valid()
      and next.districts_left == @districts_left
      and next.follows(self, ends.0, ends.1, decision)
  }

  (a, b) = ends
  (piece_a, piece_b) = (@piece(a), @piece(b))
  var next = self
  match decision {
    :cut if @is_together(a, b) => return none
    :cut => next.apart = lanes.with_pairs(@apart, piece_a, piece_b)
    :join if @is_apart(a, b) => return none
    :join => {
      (merged, rivals) = (piece_a | piece_b, lanes.get(@apart, a) | lanes.get(@apart, b))
      prove every s in 0..8 {
        lanes.has(merged, s) == (@is_together(a, s) or @is_together(b, s))
          and lanes.has(rivals, s) == (@is_apart(a, s) or @is_apart(b, s))
      } by bits

      next.together = lanes.with_pairs(@together, merged, merged)
      next.apart = lanes.with_pairs(@apart, merged, rivals)
    }
  }

  prove next.follows(self, a, b, decision)
  next
}

// A cut sets two pieces apart. A join makes one, which is apart from all that either of them was.
spec fn Shape.follows(self, before: Shape, a: Slot, b: Slot, decision: Decision) -> Bool {
  every s in 0..8 {
    every t in 0..8 {
      is_merged =
        decision is :join and before.is_with_either(s, a, b) and before.is_with_either(t, a, b)
      is_parted = before.parts(s, t, a, b, decision) or before.parts(t, s, a, b, decision)
      @is_together(s, t) == (before.is_together(s, t) or is_merged)
        and @is_apart(s, t) == (before.is_apart(s, t) or is_parted)
    }
  }
}

spec fn Shape.is_with_either(self, slot: Slot, a: Slot, b: Slot) -> Bool {
  @is_together(a, slot) or @is_together(b, slot)
}

spec fn Shape.parts(self, s: Slot, t: Slot, a: Slot, b: Slot, decision: Decision) -> Bool {
  match decision {
    :cut => @is_together(a, s) and @is_together(b, t)
    :join => @is_with_either(s, a, b) and (@is_apart(a, t) or @is_apart(b, t))
  }
}

// Takes parishes off the frontier. Nothing more can join a piece that loses its last one, so that's
// a finished district. Returns none if too few districts are left for the other pieces.
pub fn Shape.without(self, leaving: Slots) -> Shape? {
  var finished = 0
  lanes.each(@leaders() & leaving, slot => { finished += Int(@piece(slot) & ~leaving == 0) })
  others = ~lanes.pairs(leaving, 0xff)
  next = Shape {
    together: @together & others,
    apart: @apart & others,
    districts_left: @districts_left - finished,
  }

  if next.districts_left < next.districts_needed() { none } else { next }
}

// Returns a lower bound on how many districts the frontier's pieces will end up in.
fn Shape.districts_needed(self) -> Int {
  if @apart != 0 { 2 } else if @together != 0 { 1 } else { 0 }
}

pub inline fn Shape.piece(self, slot: Slot) -> Slots { lanes.get(@together, slot) }

pub inline fn Shape.is_together(self, a: Slot, b: Slot) -> Bool { lanes.has(@piece(a), b) }

pub inline fn Shape.is_apart(self, a: Slot, b: Slot) -> Bool { lanes.has(lanes.get(@apart, a), b) }

// Returns the first slot of each piece.
pub fn Shape.leaders(self) -> Slots {
  claim every a in 0..8 {
    every b in 0..8 {
      if @is_valid() and has_bit(result, a) and @is_together(a, b) { a <= b }
    }
  }

  var found: Slots = 0
  for slot in 0..slot_count {
    first = @piece(slot) & (0 -% @piece(slot))
    prove every a in 0..8 {
      has_bit(found | first, a) == has_bit(found, a)
        or (@is_together(slot, a) and every b in 0..8 { a <= b or not @is_together(slot, b) })
    } by bits

    found |= first
  }

  found
}
