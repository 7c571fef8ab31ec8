import ./helpers { spot }
import ./model

fn example(verb: Verb) -> Text {
  line = verb.usage.replace("SINGER", "a").replace("SQUARE", "c2").replace("[BEAT]", "0")
  line.replace("BEAT", "0").replace("NUMBER", "1")
}

test "commands are read in any case, with any spacing" {
  expect parse(each("moor b c4 7", "  MOOR\tBen  C4 7 ")) == :moor(1, spot("c4"), 7)
  expect parse("moor a c4") == :moor(0, spot("c4"), none)
  expect parse("beat e 0") == :beat(4, 0)
  expect parse("lift cleo") == :lift(2)
  expect parse("mend d") == :mend(3)
  expect parse("lake 3") == :lake(3)
  expect parse("quit") == :quit
  expect parse(each("", " \t")) is none
}

// The claims about a line begin with what `parse` makes of it, so they'd miss a slip here.
test "every singer, square and number is read as it was typed" (
  singer: Singer,
  at: Spot,
  number: Int,
  is_initial: Bool,
  is_upper: Bool,
) {
  who = if is_initial { model.initial(singer) } else { model.singer_names[singer] }
  square = model.square(at.column, at.row)
  cases: List<(Text, Command)> = [
    ("moor {who} {square} {number}", :moor(singer, at, number)),
    ("moor {who} {square}", :moor(singer, at, none)),
    ("beat {who} {number}", :beat(singer, number)),
    ("lift {who}", :lift(singer)),
    ("mend {who}", :mend(singer)),
    ("lake {number}", :lake(number)),
  ]

  for (line, expected) in cases {
    expect parse(if is_upper { line.upper_ascii() } else { line.lower_ascii() }) == expected
  }
}

// The ways to write each word of a command, in lower case and with plain numbers.
fn spellings(command: Command) -> List<List<Text>> {
  match command {
    :moor(singer, at, none) => [["moor"], names(singer), [model.square(at.column, at.row)]]
    :moor(singer, at, some(start)) => spellings(:moor(singer, at, none)) + [["{start}"]]
    :beat(singer, start) => [["beat"], names(singer), ["{start}"]]
    :lift(singer) => [["lift"], names(singer)]
    :mend(singer) => [["mend"], names(singer)]
    :lake(number) => [["lake"], ["{number}"]]
    :hint => [["hint"]]
    :clear => [["clear"]]
    :undo => [["undo"]]
    :look => [["look"]]
    :lakes => [["lakes"]]
    :next => [["next"]]
    :help => [["help"]]
    :quit => [["quit"]]
  }
}

fn names(singer: Singer) -> List<Text> {
  [model.initial(singer).lower_ascii(), model.singer_names[singer].lower_ascii()]
}

// Drops a number's plus sign, and the zeros that lead a number or a square's row.
fn plain(word: Str) -> Text {
  if word.to_int() is some(number) { return "{number}" }
  if word.bytes[1..].parse_digits(10) is some(row) { "{word[..1]}{row}" } else { word }
}

fn expect_no_misreading(line: Str) {
  typed = parse(line) catch _ { return }
  expected = typed.map(command => spellings(command)) else []
  words = line.lower_ascii().words().map(word => plain(word))
  expect words.size == expected.size
  for index, word in words { expect expected[index].has(word) }
}

test "a line with a slip of one key is refused, unless it still spells what it's read as" {
  line = each(Verb.all.map(verb => example(verb)) + ["", "moor cleo c10 12", "lift ada"])
  for at in 0..=line.size {
    (before, after) = (line[..at], line[min(at + 1, line.size)..])
    expect_no_misreading(before + after)
    for code in 0..256 {
      key = Char(u8(code))
      expect_no_misreading("{before}{key}{after}")
      expect_no_misreading("{before}{key}{line[at..]}")
    }
  }
}

test "a command with a word too many is refused, and not carried out in part" {
  verb = each(Verb.all)
  expect parse("{example(verb)} {each("a", "1")}") fails :misused(verb)
}

test "a line that isn't a command says which part is wrong" {
  expect parse("row a c4") fails :unknown_verb
  expect parse("lift zed") fails :unknown_singer
  expect parse(each("moor", "moor a", "moor a 4c", "moor a c4 x", "moor a c4 1 2")) fails :misused(
    :moor
  )
  expect parse("beat a 99999999999999999999") fails :misused(:beat)
  expect parse("quit now") fails :misused(:quit)
}

test "each command can be typed as its usage shows" {
  expect parse(example(each(Verb.all))) is not none
}
