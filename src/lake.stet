// A lake's map, and how long sound takes to cross it.
import ./tune { Tune }

// Columns are named by the letters a to z, and no map has more rows than that either.
const max_side = 26
const max_listeners = 5  // Only this many have names.

pub type Coordinate = Int where 0 <= it < max_side

// A square of the grid, counted from the top left.
pub data Spot { column: Coordinate, row: Coordinate }

pub type Ground = water | reeds | land

pub data Lake {
  name: Text,
  advice: Text,
  tune: Tune,
  rows: List<List<Ground>>,
  listeners: List<Spot>,
}
  where 1 <= rows.size <= max_side,
    every grounds in rows { grounds.size <= max_side },
    listeners.size <= max_listeners

pub fn column_letter(column: Coordinate) -> Char { Char(u8(Int('a') + column)) }

// The name that the player uses, such as c4.
pub fn Spot.name(self) -> Text { "{column_letter(@column)}{@row + 1}" }

// Reads a name such as c4. It needn't be on any map.
pub fn Spot.from_name(name: Str) -> Spot? {
  letter = try name.get(0)
  column = try Coordinate.of(Int(letter) - Int('a'))
  number = try name.bytes[1..].parse_digits(10)
  row = try Coordinate.of(number - 1)
  Spot { column, row }
}

// The beats that a voice takes to travel: one for each step along a row or a column.
pub fn delay(from: Spot, to: Spot) -> Size {
  claim (result == 0) == (from == to)

  (from.column - to.column).abs() + (from.row - to.row).abs()
}

// Reads one of the game's own charts, in which `.` is water, `,` is reeds and `#` is land. A digit
// is the land on which that listener stands.
pub fn Lake.new(name: Str, advice: Str, tune: Tune, chart: Str) -> Lake {
  var rows = List<List<Ground>>(), numbered = List<(u8, Spot)>()
  for row, line in chart.lines() {
    var grounds = List<Ground>()
    for column, symbol in line.bytes {
      if symbol.is_digit() { numbered.push((symbol, Spot { column, row })) }
      grounds.push(match symbol {
        '.' => :water
        ',' => :reeds
        '#' | '1'..='9' => :land
        else => panic("a chart has an unknown symbol")
      })
    }

    rows.push(grounds)
  }

  numbered.sort_by(((digit, _)) => digit)
  Lake { name, advice, tune, rows, listeners: numbered.map(((_, spot)) => spot) }
}

// Every square of the map, row by row.
pub fn Lake.squares(self) -> List<Spot> {
  claim every spot: Spot { result.has(spot) == (@ground_at(spot) is not none) }

  var found = List<Spot>()
  for row, grounds in @rows {
    for column in 0..grounds.size {
      invariant every spot: Spot {
        found.has(spot)
          == if spot.row == row {
            spot.column < column
          } else {
            spot.row < row and @ground_at(spot) is not none
          }
      }

      found.push(Spot { column, row })
    }
  }

  found
}

// Returns none for a spot that's off the map.
pub fn Lake.ground_at(self, spot: Spot) -> Ground? {
  claim if spot.row < @rows.size and spot.column < @rows[spot.row].size {
    result == @rows[spot.row][spot.column]
  } else {
    result is none
  }

  grounds = try @rows.get(spot.row)
  grounds.get(spot.column)
}
