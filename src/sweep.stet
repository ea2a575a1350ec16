// Chooses the order in which the borders are decided, by sweeping a line over the kingdom.
//
// One more parish on the frontier means about five times as many states, so the order matters more
// than anything else does.
//
// The sweeps see only the kingdom's outline, which is the same however evenly its drawing is
// stretched. So stretching can't change the route.
import ./kingdom { Kingdom, Parish }
import ./route { Route, is_route_of }

// Tries many sweeps, and returns the cheapest route that fits, or the first of the cheapest.
pub fn choose(realm: Kingdom) -> Route? {
  claim if result is some(chosen) { is_route_of(chosen.steps, realm) }

  outline = outline_of(realm.parishes)
  cheapest(realm, outline, row_sweeps + scales(outline).flat_map(slanted_sweeps))
}

// A parish in an outline. Its walls are measured in grains from the first parish's west wall.
data Brick { row: Int, west: Int, east: Int }

fn outline_of(parishes: [Parish]) -> List<Brick> {
  (origin, grain) = (parishes.first()?.left else 0, grain_of(parishes))
  parishes.map(parish => Brick {
    row: parish.row,
    west: (parish.left - origin) / grain,
    east: (parish.right - origin) / grain,
  })
}

// Returns the most columns that divide the distance between any two walls.
fn grain_of(parishes: [Parish]) -> Int {
  origin = parishes.first()?.left else 0
  var grain = 0
  for parish in parishes {
    grain = grain.gcd(parish.left - origin).gcd(parish.right - origin)
  }

  max(grain, 1)
}

// The slants suit a drawing in small figures, whose narrowest parish has from 4 columns, as for
// `|1:1`, to 8, as for `|255:255`.
const small_widths = [4, 5, 6, 7, 8]
const max_slant = 6

// Sweeping takes much of the time of a kingdom with more parishes than this.
const many_parishes = 1000

// Returns how many columns a grain has in each drawing of this outline that's in small figures, or
// just 1 if it can't be drawn that narrow. A very long kingdom gets only its narrowest drawing.
fn scales(outline: [Brick]) -> List<Int> {
  narrowest = outline.map(brick => brick.east - brick.west).min() else 1
  found = small_widths.filter(width => width % narrowest == 0).map(width => width / narrowest)
  if found.is_empty() { return [1] }
  if outline.size > many_parishes { [found[0]] } else { found }
}

// A `slanted` sweep is a line that comes from the west, over a drawing with `scale` columns to a
// grain. It leans by `slant` columns in each row, and takes a parish when it meets its `mark`.
type Sweep = rows_eastward | rows_westward | slanted(scale: Int, slant: Int, mark: Mark)
type Mark = east_wall | middle | west_wall

const row_sweeps: List<Sweep> = [:rows_eastward, :rows_westward]

fn slanted_sweeps(scale: Int) -> List<Sweep> {
  var sweeps = List<Sweep>()
  for slant in -max_slant..=max_slant {
    for mark in Mark.all { sweeps.push(:slanted(scale, slant, mark)) }
  }

  sweeps
}

// A sweep takes the parishes in the order of their keys.
fn Sweep.key(self, brick: Brick) -> (Int, Int) {
  match self {
    :rows_eastward => (brick.row, brick.west)
    :rows_westward => (brick.row, -brick.west)
    :slanted(scale, slant, mark) => {
      // These are in half columns, so that a middle is a whole number.
      (position, lean) = (scale * brick.half_grains_to(mark), 2 * slant * brick.row)
      (position + lean, brick.row)
    }
  }
}

fn Brick.half_grains_to(self, mark: Mark) -> Int {
  match mark {
    :east_wall => 2 * @east
    :middle => @west + @east
    :west_wall => 2 * @west
  }
}

fn cheapest(realm: Kingdom, outline: [Brick], sweeps: [Sweep]) -> Route? {
  claim if result is some(chosen) { is_route_of(chosen.steps, realm) }

  var best: Route? = none
  for sweep in sweeps { keep_cheaper(edit best, sweep.route(realm, outline)) }

  best
}

fn keep_cheaper(edit best: Route?, take other: Route?) {
  claim best == old best or best == old other

  cost = other?.cost else return
  if best?.cost is some(lowest) and lowest <= cost { return }
  best = other
}

// Visits the parishes in turn, and decides each one's borders with those before it.
fn Sweep.route(self, realm: Kingdom, outline: [Brick]) -> Route? {
  claim if result is some(found) { is_route_of(found.steps, realm) }

  count = realm.parishes.size
  var turns = List.filled(count, 0)
  for turn, number in List.filled_by(count, i => i).sorted_by(i => @key(outline[i])) {
    turns[number] = turn
  }

  route.along(
    count,
    realm.borders.sorted_by(((a, b)) => (max(turns[a], turns[b]), min(turns[a], turns[b]))),
  )
}
