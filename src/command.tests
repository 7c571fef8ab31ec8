import ./helpers { spot }

test "commands are read in any case, with any spacing" {
  expect parse(each("moor b c4 7", "  MOOR\tBen  C4 7 ")) == :moor(1, spot("c4"), 7)
  expect parse("moor a c4") == :moor(0, spot("c4"), none)
  expect parse("beat e 0") == :beat(4, 0)
  expect parse("lift cleo") == :lift(2)
  expect parse("mend d") == :mend(3)
  expect parse("lake 3") == :lake(3)
  expect parse("quit") == :quit
  expect parse(each("", " \t")) is none
}

test "a line that isn't a command says which part is wrong" {
  expect parse("row a c4") fails :unknown_verb
  expect parse("lift zed") fails :unknown_singer
  expect parse(each("moor", "moor a", "moor a 4c", "moor a c4 x", "moor a c4 1 2")) fails :misused(
    :moor
  )
  expect parse("beat a 99999999999999999999") fails :misused(:beat)
  expect parse("quit now") fails :misused(:quit)
}

test "each command can be typed as its usage shows" {
  usage = each(Verb.all).usage
  line = usage.replace("SINGER", "a").replace("SQUARE", "c2").replace("[BEAT]", "0")
  expect parse(line.replace("BEAT", "0").replace("NUMBER", "1")) is not none
}
