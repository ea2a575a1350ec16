// Moves a cursor from parish to parish, passing over any water.
import ./kingdom { Kingdom, Parish }

pub type Direction = up | down | left | right

// Going up and down aims for `column`, so that the cursor doesn't drift sideways over the bricks.
pub data Cursor { parish: Int, column: Int }

pub fn Cursor.on(realm: Kingdom, parish: Int) -> Cursor {
  Cursor { parish, column: (realm.parishes[parish].left + realm.parishes[parish].right) / 2 }
}

// It stays where it is at the edge of the kingdom.
pub fn Cursor.moved(self, realm: Kingdom, direction: Direction) -> Cursor {
  here = realm.parishes[@parish]
  nearest = List
    .filled_by(realm.parishes.size, number => number)
    .filter(number => lies(direction, here, realm.parishes[number]))
    .min_by(number => {
      there = realm.parishes[number]
      ((there.row - here.row).abs(), max(there.left - @column, @column + 1 - there.right))
    })

  parish = nearest else return self
  match direction {
    :up | :down => Cursor { parish, column: @column }
    :left | :right => Cursor.on(realm, parish)
  }
}

fn lies(direction: Direction, here: Parish, there: Parish) -> Bool {
  match direction {
    :up => there.row < here.row
    :down => there.row > here.row
    :left => there.row == here.row and there.left < here.left
    :right => there.row == here.row and there.left > here.left
  }
}
