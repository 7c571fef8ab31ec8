import ./helpers { spot }
import ./model

fn example(verb: Verb) -> Text {
  line = verb.usage.replace("SINGER", "a").replace("SQUARE", "c2").replace("[BEAT]", "0")
  line.replace("BEAT", "0").replace("NUMBER", "1")
}

test "commands are read in any case, with any spacing" {
  expect parse(each("moor b c4 7", "  MOOR\tBen  C4 7 ")) == :moor(1, spot("c4"), 7)
  expect parse("moor a c4") == :moor(0, spot("c4"), none)
  expect parse("beat e 0") == :beat(4, 0)
  expect parse("lift cleo") == :lift(2)
  expect parse("mend d") == :mend(3)
  expect parse("lake 3") == :lake(3)
  expect parse("quit") == :quit
  expect parse(each("", " \t")) is none
}

// The claims about a line begin with what `parse` makes of it, so they'd miss a slip here.
test "every singer, square and number is read as it was typed" (
  singer: Singer,
  at: Spot,
  number: Int,
  is_initial: Bool,
  is_upper: Bool,
) {
  who = if is_initial { model.initial(singer) } else { model.singer_names[singer] }
  square = model.square(at.column, at.row)
  cases: List<(Text, Command)> = [
    ("moor {who} {square} {number}", :moor(singer, at, number)),
    ("moor {who} {square}", :moor(singer, at, none)),
    ("beat {who} {number}", :beat(singer, number)),
    ("lift {who}", :lift(singer)),
    ("mend {who}", :mend(singer)),
    ("lake {number}", :lake(number)),
  ]

  for (line, expected) in cases {
    expect parse(if is_upper { line.upper_ascii() } else { line.lower_ascii() }) == expected
  }
}

test "a command with a word too many is refused, and not carried out in part" {
  verb = each(Verb.all)
  expect parse("{example(verb)} {each("a", "1")}") fails :misused(verb)
}

test "a line that isn't a command says which part is wrong" {
  expect parse("row a c4") fails :unknown_verb
  expect parse("lift zed") fails :unknown_singer
  expect parse(each("moor", "moor a", "moor a 4c", "moor a c4 x", "moor a c4 1 2")) fails :misused(
    :moor
  )
  expect parse("beat a 99999999999999999999") fails :misused(:beat)
  expect parse("quit now") fails :misused(:quit)
}

test "each command can be typed as its usage shows" {
  expect parse(example(each(Verb.all))) is not none
}
