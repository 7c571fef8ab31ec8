// Draws the map of a lake, with a table of the boats beside it.
import ./cast
import ./lake { Spot, column_letter, delay }
import ./mending { Shade }
import ./round { Round }

pub fn draw(round: Round, shade_at: fn(Spot) -> Shade? = unshaded) -> List<Text> {
  side_by_side(map_lines(round, shade_at), boat_lines(round))
}

pub fn unshaded(_spot: Spot) -> Shade? { none }

fn map_lines(round: Round, shade_at: fn(Spot) -> Shade?) -> List<Text> {
  claim not result.is_empty()

  var heading = "   "
  for column in 0..round.lake.rows[0].size { heading.add(" {column_letter(column)}") }
  var lines: List<Text> = [heading]
  for row, grounds in round.lake.rows {
    var line = "{row + 1} ".pad_start(3)
    for column in 0..grounds.size { line.add(" {symbol(round, shade_at, Spot { column, row })}") }
    lines.push(line)
  }

  lines
}

fn symbol(round: Round, shade_at: fn(Spot) -> Shade?, spot: Spot) -> Text {
  proved require round.lake.ground_at(spot) is not none

  if round.singer_at(spot) is some(singer) { return cast.letter(singer) }
  if round.lake.listeners.find(spot) is some(index) { return "{index + 1}" }

  match round.lake.ground_at(spot) else panic("only squares of the map are drawn") {
    :water => shade_at(spot)?.symbol else "."
    :reeds => ","
    :land => "#"
  }
}

fn boat_lines(round: Round) -> List<Text> {
  var heading = "Singer  At   Beat   Delay to"
  for index in 0..round.lake.listeners.size { heading.add("{index + 1}".pad_start(3)) }
  var lines: List<Text> = ["", heading]
  for singer, entry in round.boats {
    var line = cast.singer_name(singer).pad_end(8)
    if entry is some(boat) {
      line.add(boat.spot.name().pad_end(5) + "{boat.start}".pad_start(4).pad_end(15))
      for listener in round.lake.listeners { line.add("{delay(boat.spot, listener)}".pad_start(3)) }
    } else {
      line.add("ashore")
    }

    lines.push(line)
  }

  lines
}

fn side_by_side(left: [Text], right: [Text]) -> List<Text> {
  require not left.is_empty()

  width = left[0].size + 3
  List.filled_by(max(left.size, right.size), at => {
    line = (left.get(at) else "").pad_end(width) + (right.get(at) else "")
    copy line.trim_end()
  })
}
