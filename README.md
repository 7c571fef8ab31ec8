# A Round Across the Lake

A placement puzzle for the terminal. Singers in boats all sing the same tune, and each voice takes
one beat for every step along a row or a column to reach the shore. Moor the boats and choose their
starting beats so that every listener hears the voices a whole number of phrases apart, with no two
on the same phrase. The tune repeats, so a full song's delay counts as none.

There are eight lakes, from two singers and one listener to five of each.

## Playing

    stet build
    tmp/main

Type one command on each line. Name a singer by their initial or their name.

| Command | What it does |
|-|-|
| `moor a c2 0` | moors or moves Ada's boat to c2, starting on beat 0. The beat may be left out |
| `beat a 3` | changes her starting beat |
| `mend b` | shades the moorings that could mend Ben's voice: `*` on his present beat, `+` on another |
| `lift a`, `clear` | brings one singer ashore, or all of them |
| `lakes`, `lake 3`, `next` | lists the lakes, or goes to one |
| `look`, `help`, `quit` | shows the lake again, shows the rules, or leaves |

After `lake 2`, `moor a d2 0` and `moor b e3 4`, each listener's row shows the beat on which they
hear each voice begin:

    Beat        0  1  2 |  3  4  5
    1 Miller    .  .  B |  .  A  .
    2 Angler    .  A  . |  B  .  .

    Miller: against A, B is 1 late.
    Angler: against A, B is 1 early.

No starting beat can please them both, but `mend b` shows where Ben could go, and `moor b d3` wins.

        a b c d e f g h i
     1  # # # # # # # # #   Singer  At   Beat   Delay to  1  2
     2  # # # A . . # # #   Ada     d2      0             4  7
     3  1 . . * B . + . #   Ben     e3      4             4  5
     4  # # * . . + . . 2
     5  # # # # . + # # #
     6  # # # # # # # # #

Two voices *agree* if every listener hears them a whole number of phrases apart, and not on the same
phrase. If the other moored voices disagree among themselves, `mend` shades against the largest
group of them that agrees and that the chosen voice could join. After `lake 3`, `moor a d2 0` and
`moor b c3 10`, `mend c` begins:

    The other voices disagree, so this leaves out Ben.
    13 moorings could put Cleo in harmony with Ada.

On a tie it prefers a group that the voice already agrees with, and then the first in alphabetical
order. A boat that's left out keeps its mooring and still counts toward winning, so it needs mending
too. If there's no such group, or the others all agree but leave no room, you're told that no
mooring can mend the voice.

## What's proved

- An arrangement is judged a win exactly when every boat is moored and every listener hears the
  voices a whole number of phrases apart, with no two on the same phrase.
- The beat on which a listener hears a voice is its start plus its distance, counted around the
  tune. A full song's delay changes nothing.
- A mooring is chosen for shading exactly when it's free and some starting beat there puts the voice
  in harmony with all the other moored voices that aren't left out, for every listener. No move that
  would win is left unshaded. Whether the present beat will do is judged exactly too.
- `mend` leaves out nobody while the other voices agree. Otherwise it finds a group whenever there
  is one, leaves out as few voices as it can, and breaks ties as above. Only other moored singers are
  left out, and nothing is ever shaded against two voices that disagree.
- Boats lie only on open water, one to a mooring, and start on a beat of the tune.
- A command is accepted exactly when the rules allow it, and then does just what it asks. `moor`,
  `beat` and `lift` change only the named boat on the present lake, and `clear` empties only that
  lake. `mend`, `look` and going to another lake move no boat.
- A refused command, a line that isn't a command and a blank line change nothing. No command but
  `quit` is taken as leaving the game.
- No lake starts as won. One is marked exactly when its boats first win, and stays marked.
- No input makes the game panic, and working out the answer to a line always ends.
- No line over the limit on length is split into words.

The proofs of what a line does begin with the command that it's read as, and end with the boats and
the marks. Those about hearing and shading end with numbers and choices, before they're put into
words. The proof that nothing panics assumes that memory doesn't run out.

## What's only tested

- Reading a line as a command, reading the lakes' charts, and the loop that passes each line to the
  game and prints its answer. A slip of one key is never read as something that it doesn't spell.
- The limit is 4,096 bytes. A longer line is refused before it ends, and play goes on after it.
- Everything that's printed. Generated games, which use every kind of move and change lakes, have
  each answer compared with a separate model (src/model.tests). That covers the map and its shading,
  the count and the names that `mend` gives, the table of delays, the listeners' rows, "in harmony",
  the complaints, whether a boat can stay where it is, the reasons for refusing a move, the list of
  lakes and the closing song. The welcome, the help, the hints after a mistyped line and the widths
  of columns have examples.
- Every lake can be won, and following the shading finds every win.
- The answers fit in 80 columns, the game stops once its output is lost, and the exit codes are right.
