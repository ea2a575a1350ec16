// A kingdom is rows of parishes, laid like bricks, and the law that says how to divide them. It's
// written as a drawing:
//
//     districts 2
//     people 4 to 6
//     |2:0  |0:1|1:2|
//       |1:1|~~~|0:2  |
//
// `2:0` is a parish where two people back the Rose and none the Thistle, and `~` is water.

// A player picks a district with one of the keys 1 to 9.
pub const max_districts = 9

pub type DistrictCount = Int where 1 <= it <= max_districts

// A map must have exactly this many districts, each with `fewest` to `most` people.
pub data Law { districts: DistrictCount, fewest: Size, most: Size }

pub fn Law.allows(self, people: Int) -> Bool { @fewest <= people <= @most }

// How many people are counted as one.
pub type Unit = Int where 1 <= it < 1 << 32

// The search and the tallies count a district's people in a byte.
pub const max_units = 255

// Returns the same law for districts that are counted in units. If no whole number of those is
// legal, its `fewest` is above its `most`.
pub fn Law.in_units(self, unit: Unit) -> Law {
  claim result.districts == @districts
  claim every units: Int { result.allows(units) == (@fewest <= units * unit <= @most) }

  Law { ..self, fewest: @fewest.ceil_div(unit), most: @most / unit }
}

// A parish has its west wall in the column `left`, and its east wall in `right`.
pub data Parish { row: Size, left: Size, right: Size, roses: u32, thistles: u32 }

pub fn Parish.people(self) -> Int { Int(@roses) + Int(@thistles) }

// Two parishes that share some wall, by their numbers. Meeting at a corner isn't enough.
pub type Border = (Int, Int)

pub type Kingdom {
  pub readonly law: Law,
  pub readonly parishes: List<Parish>,
  pub readonly borders: List<Border>,

  // What the search and the tallies count in. The law and the parishes keep the file's own figures.
  pub readonly unit: Unit,

  // For each row and column, the parish that lies just east of that column.
  tiles: List<List<Int?>>,
}
  // Counting in units leaves no voter out.
  claim divides_voters(@unit, @parishes)

spec fn divides_voters(unit: Unit, parishes: [Parish]) -> Bool {
  every parish in parishes {
    Int(parish.roses) % unit == 0 and Int(parish.thistles) % unit == 0
  }
}

// The parishes mustn't overlap.
pub fn Kingdom.new(law: Law, take parishes: List<Parish>) -> Kingdom {
  // If the districts fit the counters in any unit that suits the voters, they do in the kingdom's.
  claim every unit: Unit {
    largest = min(law.most, result.parishes.sum(parish => parish.people()))
    if divides_voters(unit, result.parishes) and largest / unit <= max_units {
      largest / result.unit <= max_units
    }
  }

  var tiles = List<List<Int?>>()
  for number, parish in parishes {
    tiles.grow_to(parish.row + 1, [])
    edit row = tiles[parish.row]
    row.grow_to(parish.right, none)
    row[parish.left..parish.right].fill(number)
  }

  var borders = Set<Border>()
  for number, parish in parishes {
    if tile(tiles, parish.row, parish.right) is some(east) { borders.add((number, east)) }
    for column in parish.left..parish.right {
      if tile(tiles, parish.row + 1, column) is some(south) { borders.add((number, south)) }
    }
  }

  Kingdom { law, parishes, borders: borders.keys(), unit: largest_unit(parishes), tiles }
}

// The search has far fewer states in small figures, so the unit is as large as the voters allow.
fn largest_unit(parishes: [Parish]) -> Unit {
  claim divides_voters(result, parishes)
  claim every unit: Unit {
    if divides_voters(unit, parishes) {
      unit <= result or parishes.all(parish => parish.people() == 0)
    }
  }

  var common = 0
  for at, parish in parishes {
    invariant common >= 0
    invariant every unit: Unit { (common % unit == 0) == divides_voters(unit, parishes[..at]) }

    common = common.gcd(parish.roses).gcd(parish.thistles)
  }

  // It's 0 if nobody lives there.
  max(common, 1)
}

fn tile(tiles: [List<Int?>], row: Int, column: Int) -> Int? { try (try tiles.get(row)).get(column) }

// Returns none for water, which surrounds the kingdom on every side.
pub fn Kingdom.parish_at(self, row: Int, column: Int) -> Int? { tile(@tiles, row, column) }

pub fn Kingdom.rows(self) -> Size { @tiles.size }

pub fn Kingdom.people(self) -> Int { @parishes.sum(parish => parish.people()) }

pub fn Kingdom.roses(self) -> Int { @parishes.sum(parish => Int(parish.roses)) }

// Returns how many units these people make. They're the voters of whole parishes, so none is left.
pub fn Kingdom.units(self, people: Int) -> Int { people / @unit }

pub table Mistake | message: LogLine {
  unknown_line    | "expected `districts N`, `people N to N` or a row of parishes"
  bad_districts   | "a kingdom has 1 to 9 districts"
  bad_people      | "expected two whole numbers, with the smaller first"
  repeated        | "that was already given"
  bad_row         | "a row begins and ends with |"
  bad_parish      | "expected voters, such as 2:1, or ~ for water"
  no_districts    | "there's no `districts N` line"
  no_people       | "there's no `people N to N` line"
  no_parishes     | "there are no parishes"
}

// There's no line number if the mistake is that something is missing.
pub data ParseError { mistake: Mistake, line: Int? = none }

pub ParseError is Shown {
  fn text(self) -> LogLine {
    if @line is some(number) { "line {number}: {@mistake.message}" } else { @mistake.message }
  }
}

// What has been read of a drawing so far.
type Draft {
  districts: DistrictCount? = none,
  people: (Size, Size)? = none,
  parishes: List<Parish> = [],
  rows: Size = 0,
}

pub fn Kingdom.parse(drawing: Str) -> Kingdom {
  var draft = Draft {}
  for index, line in drawing.lines() {
    draft.read_line(line) catch mistake { fail ParseError { mistake, line: index + 1 } }
  }

  districts = draft.districts else fail ParseError { mistake: :no_districts }
  (fewest, most) = draft.people else fail ParseError { mistake: :no_people }
  if draft.parishes.is_empty() { fail ParseError { mistake: :no_parishes } }
  Kingdom.new(Law { districts, fewest, most }, draft.parishes)
}

fn Draft.read_line(edit self, line: Str) {
  content = line.cut('#').0
  if content.contains("|") { return @read_row(content.trim_end()) }
  match content.words().list() {
    [] => {}
    ["districts", count] => {
      if @districts is not none { fail Mistake.repeated }
      @districts = DistrictCount.of(read_size(count) else fail Mistake.bad_districts)
        else fail Mistake.bad_districts
    }
    ["people", low, "to", high] => {
      if @people is not none { fail Mistake.repeated }
      fewest = read_size(low) else fail Mistake.bad_people
      most = read_size(high) else fail Mistake.bad_people
      if fewest > most { fail Mistake.bad_people }
      @people = (fewest, most)
    }
    else => fail Mistake.unknown_line
  }
}

fn Draft.read_row(edit self, line: Str) {
  (margin, some(rest)) = line.cut('|') else fail Mistake.bad_row
  cells = rest.strip_suffix("|") else fail Mistake.bad_row

  // A tab would put the walls in other columns than the ones that its author sees.
  if margin.bytes.any(byte => byte != ' ') { fail Mistake.bad_row }

  var left = margin.size
  for cell in cells.split('|') {
    right = left + cell.size + 1
    if not cell.trim_chars(padding_or_water).is_empty() {
      (roses, thistles) = read_voters(cell.trim_chars(" ")) else fail Mistake.bad_parish
      @parishes.push(Parish { row: @rows, left, right, roses, thistles })
    }

    left = right
  }

  @rows += 1
}

const padding_or_water = ascii_set(" ~")

fn read_size(digits: Str) -> Size? { Size.of(try digits.parse_digits(10)) }

fn read_voters(cell: Str) -> (u32, u32)? {
  (roses, thistles) = cell.cut(':')
  (try u32.of(try read_size(roses)), try u32.of(try read_size(try thistles)))
}

// Returns the drawing that `parse` reads.
pub fn Kingdom.drawing(self) -> Text {
  rows = @rows_with(number => "{@parishes[number].roses}:{@parishes[number].thistles}")
  "districts {@law.districts}\npeople {@law.fewest} to {@law.most}\n{rows}"
}

// Draws the rows, with a label in each parish. `label` is given the parish's number.
pub fn Kingdom.rows_with(self, label: fn(Int) -> Text) -> Text {
  var lines = List.filled(@rows(), Text())
  for number in List.filled_by(@parishes.size, i => i).sorted_by(i => @parishes[i].left) {
    parish = @parishes[number]
    edit line = lines[parish.row]
    if line.is_empty() { line = " ".repeat(parish.left) + "|" }
    if line.size <= parish.left { line += "~".repeat(parish.left - line.size) + "|" }
    line += label(number).pad_end(parish.right - parish.left - 1) + "|"
  }

  var text = ""
  for line in lines {
    text += if line.is_empty() { "|~|\n" } else { line + "\n" }
  }

  text
}
