// What the advisers have said, and how long each remark is shown.
import ./rules { Plan }
import ./sketch { Sketch }

// A remark about a `map` is shown whenever the player has that map, so an undo can bring it back.
// One about a `moment`, which is a count of the map's changes, is over at the next change.
type Subject = map(Plan) | moment(Int)

data Remark { subject: Subject, words: Text }

// The latest remark is last.
pub type Remarks { said: List<Remark> = [] }

pub fn Remarks.new() -> Remarks { Remarks {} }

// Says something about the map, in place of all that was said before.
pub fn Remarks.say(edit self, sketch: Sketch, words: Str) {
  @said = [Remark { subject: :map(sketch.plan), words }]
}

// Says something that's shown until the map changes. What was said about a map is only hidden.
pub fn Remarks.say_in_passing(edit self, sketch: Sketch, words: Str) {
  @said.retain(earlier => earlier.subject is :map(_))
  @said.push(Remark { subject: :moment(sketch.changes), words })
}

// Returns the latest remark that applies to the map as it now stands, if any does.
pub fn Remarks.current(self, sketch: Sketch) -> Str {
  remark = @said.last_where(remark => remark.applies_to(sketch)) else return ""
  remark.words
}

fn Remark.applies_to(self, sketch: Sketch) -> Bool {
  match @subject {
    :map(plan) => plan == sketch.plan
    :moment(changes) => changes == sketch.changes
  }
}
