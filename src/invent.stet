// Invents a kingdom from a seed. The numbers here were tuned together, so that every kingdom has
// billions of maps, fits the usual memory budget, and can be drawn on a screen of 80 by 24.
import random { Rng }
import ./kingdom { Kingdom, Law, Parish }

const law = Law { districts: 7, fewest: 13, most: 17 }
const population = 7 * 15
const most_in_parish = 4

// The Rose is a minority, so it takes a sly map to give it most of the seats.
const rose_voters = 44
const strongholds = 3

// Five rows keep the frontier narrow. A sixth would take several times the memory.
const row_sizes = [9, 10, 11, 10, 10]

// Widths are even, so that neighbors share enough wall for a player to see.
const parish_widths = [6, 6, 6, 8, 8, 10]
const max_columns = 78

pub fn kingdom_for(seed: u64) -> Kingdom {
  var rng = random.new(seed), parishes = List<Parish>()
  for row, size in row_sizes { parishes.append(lay_row(row, size, edit rng)) }
  settle(edit parishes, edit rng)
  convert(edit parishes, edit rng)
  Kingdom.new(law, parishes)
}

// Returns a row of parishes with one person each, roughly centered.
fn lay_row(row: Size, size: Size, edit rng: Rng) -> List<Parish> {
  loop {
    widths = List.filled_by(size, _ => parish_widths[rng.below(parish_widths.size)])
    spare = max_columns - widths.sum()
    if spare < 0 { continue }

    var parishes = List<Parish>(), left = (spare / 2 + rng.below(2)) / 2 * 2
    for width in widths {
      parishes.push(Parish { row, left, right: left + width, roses: 0, thistles: 1 })
      left += width
    }

    return parishes
  }
}

// Adds the rest of the people. For now they all back the Thistle.
fn settle(edit parishes: [Parish], edit rng: Rng) {
  var people = parishes.size
  while people < population {
    edit parish = parishes[rng.below(parishes.size)]
    if parish.thistles == most_in_parish { continue }
    parish.thistles += 1
    people += 1
  }
}

// Wins voters over to the Rose, mostly near its strongholds.
fn convert(edit parishes: [Parish], edit rng: Rng) {
  centers = rng.sample(parishes, strongholds)
  var converts = 0
  while converts < rose_voters {
    edit parish = parishes[rng.below(parishes.size)]
    is_near = centers.any(center => is_close(center, parish))
    if not rng.chance(F64(parish.thistles) * if is_near { 0.24 } else { 0.08 }) { continue }
    parish.thistles -= 1
    parish.roses += 1
    converts += 1
  }
}

fn is_close(a: Parish, b: Parish) -> Bool {
  (a.row - b.row).abs() <= 1 and a.left <= b.right and b.left <= a.right
}
