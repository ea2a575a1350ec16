// The player's map, with all that it has been. It can only be changed in ways that can be undone.
import ./rules { District, Plan }

// `changes` counts all the changes to the map, and undoing one is another.
pub type Sketch {
  pub readonly plan: Plan,
  pub readonly past: List<Plan> = [],
  pub readonly changes: Int = 0,
}
  claim every earlier in @past { earlier.size == @plan.size }

pub fn Sketch.blank(parishes: Size) -> Sketch {
  Sketch { plan: List<District?>.filled(parishes, none) }
}

pub fn Sketch.redraw(edit self, take plan: Plan) {
  require plan.size == @plan.size
  claim @plan == old plan
  claim @past == if old plan == old @plan { old @past } else { old @past + [old @plan] }

  if plan == @plan { return }
  @past.push(replace(edit @plan, plan))
  @changes += 1
}

// Returns false if there's nothing to undo.
pub fn Sketch.undo(edit self) -> Bool {
  claim result == ((old @past).size > 0)
  claim if result { old @past == @past + [@plan] } else { self == old self }

  @plan = @past.pop() else return false
  @changes += 1
  true
}

// Puts a parish in a district, or with none, takes it out of its own.
pub fn Sketch.paint(edit self, parish: Size, district: District?) {
  require parish < @plan.size
  claim @plan.size == (old @plan).size
  claim every i in 0..@plan.size {
    @plan[i] == if i == parish { district } else { (old @plan)[i] }
  }

  claim @plan == old @plan or @past == old @past + [old @plan]

  var plan = copy @plan
  plan[parish] = district
  @redraw(plan)
}

test "changes are undone in turn, and a stroke that changes nothing isn't one" {
  var sketch = Sketch.blank(2)
  sketch.paint(0, 1)
  sketch.paint(0, 1)
  sketch.redraw([2, 2])
  expect sketch.undo() and sketch.plan == [1, none]
  expect sketch.undo() and sketch.plan == [none, none]
  expect not sketch.undo()
}
