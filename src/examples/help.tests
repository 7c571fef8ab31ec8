// The welcome and the help.
import server/scenarios
import ../main { welcome }
import ../play { last_answer }

with scenarios

test "the welcome fits in 80 columns, and ends with the first lake" {
  text = welcome()
  expect text.lines().all(line => line.size <= 80)
  expect text.contains("Lake 1 of 8") and text.trim_end().ends_with(last_answer("look"))
}

test "the welcome and the help give the rules, and the help lists every command" {
  help = last_answer("help")
  for text in [welcome(), help] {
    expect text.contains("whole number of phrases apart, with no two on the same phrase")
    expect text.contains(". open water   , reeds   # land")
  }

  for verb in "moor beat lift mend hint clear undo look lakes lake next help quit".words() {
    expect help.contains("\n  {verb} ")
  }
}

test "the help gives undo after clear, and the welcome doesn't name it" {
  expect last_answer("help").contains("""
    bring everyone ashore
      undo                       take back the last change on this lake
      look
    """)
  expect not welcome().contains("undo")
}
