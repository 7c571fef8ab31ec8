// Sittings in which a line is refused.
import server/scenarios
import ../main { printed }
import ../play { last_answer }

with scenarios

test "each mistake gets one line that explains it" {
  expect last_answer("row") == "That isn't a command. Type `help` for the list."
  expect printed([0xff, 0x1b, '\n']) == "That isn't a command. Type `help` for the list."
  expect last_answer("lift z") == "Name a singer by their initial or their name, such as a or Ada."
  expect last_answer("lift") == "Type `lift SINGER` to bring a singer ashore."
  expect last_answer("hint a") == "Type `hint` to get a hint, and again for more of it."
  expect last_answer("undo 2") == "Type `undo` to take back the last change on this lake."
  expect last_answer("undo") == "There's nothing to undo on this lake."
  expect last_answer("lift c") == "Only A to B sing on this lake."
  expect last_answer("beat b 1") == "Ben is ashore."
  expect last_answer("lake 9") == "The lakes are numbered 1 to 8."
  expect last_answer("lake 8, next") == "This is the last lake. Type `lakes` to see the others."
  expect last_answer("moor a h1") == "That square is off the map."
  expect last_answer("moor a a3") == "That square is dry land."
  expect last_answer("lake 6, moor a f2") == "No boat can moor in the reeds."
  expect last_answer("moor a c2, moor b c2") == "Ada is already moored there."
  expect last_answer("moor a c2 8") == "This tune's beats are 0 to 7."
}

test "mistakes and blank lines leave the boats where they were" {
  (moves, mistakes) = ("next\nmoor a d2 1\nmoor b e3 4\n", "\nrow\nmoor b d2\nbeat a 6\nlake 9\n")
  look = copy printed(moves + "look").trim_prefix(printed(moves))
  expect look.contains("Ben     e3      4")
  expect printed(moves + mistakes + "look").ends_with(look)
}
