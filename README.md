# A Round Across the Lake

A placement puzzle for the terminal. Singers in boats all sing the same tune, and each voice takes
one beat for every step along a row or a column to reach the shore. Moor the boats and choose their
starting beats so that every listener hears the voices a whole number of phrases apart, with no two
on the same phrase. The tune repeats, so a full song's delay counts as none.

There are eight lakes, from two singers and one listener to five of each.

## Playing

    stet build
    tmp/main

Type one command on each line. Name a singer by their initial or their name.

| Command | What it does |
|-|-|
| `moor a c2 0` | moors or moves Ada's boat to c2, starting on beat 0. The beat may be left out |
| `beat a 3` | changes her starting beat |
| `mend b` | shades the moorings that could mend Ben's voice: `*` on his present beat, `+` on another |
| `hint` | gives a hint, and more of it each time you ask |
| `lift a`, `clear` | brings one singer ashore, or all of them |
| `undo` | takes back the last change on this lake |
| `lakes`, `lake 3`, `next` | lists the lakes, or goes to one |
| `look`, `help`, `quit` | shows the lake again, shows the rules, or leaves |

After `lake 2`, `moor a d2 0` and `moor b e3 4`, each listener's row shows the beat on which they
hear each voice begin:

    Beat        0  1  2 |  3  4  5
    1 Miller    .  .  B |  .  A  .
    2 Angler    .  A  . |  B  .  .

    Miller: against A, B is 1 late.
    Angler: against A, B is 1 early.

No starting beat can please them both, but `mend b` shows where Ben could go, and `moor b d3` wins.

        a b c d e f g h i
     1  # # # # # # # # #   Singer  At   Beat   Delay to  1  2
     2  # # # A . . # # #   Ada     d2      0             4  7
     3  1 . . * B . + . #   Ben     e3      4             4  5
     4  # # * . . + . . 2
     5  # # # # . + # # #
     6  # # # # # # # # #

    * works on beat 4, and + on another starting beat.
    At e3, Ben can't fit with Ada.

Ben's letter hides his own mooring, so the last line says how he fits there, and names the voices
that the shading is judged against. A hint may keep other voices, and so leave a boat where it can't
fit with these. The line's other forms are below, and the last is for when nobody else is moored.

    At d3, on another beat, Ben could fit with Ada.
    At d3, Ben already fits with Ada.
    Ben already fits at d3.

While any other singer is ashore, a shaded mooring may be a dead end, and `mend` says so. After
`lake 8`, `mend a` ends:

    + works, if you find the right starting beat.
    A shaded mooring may leave no room for Ben, Cleo, Dev and Eli.

If there's no such warning, every shaded mooring wins the lake on some beat.

Two voices *agree* if every listener hears them a whole number of phrases apart, and not on the same
phrase. If the other moored voices disagree among themselves, `mend` shades against the largest
group of them that agrees and that the chosen voice could join. After `lake 3`, `moor a d2 0` and
`moor b c3 10`, `mend c` begins:

    The other voices disagree, so this leaves out Ben.
    13 moorings could put Cleo in harmony with Ada.

On a tie it prefers a group that the voice already agrees with, and then the first in alphabetical
order. If there's no such group, or the others all agree but leave no room, you're told that no
mooring can mend the voice, and pointed to `hint`.

A boat that's left out keeps its mooring and still counts toward winning, so the warning about room
names it too, and you're pointed to `hint`. After `lake 5`, `moor a c5 4`, `moor b c6 0`,
`moor c g6 10` and `moor d g7 0`, `mend a` ends:

    * works on beat 4, and + on another starting beat.
    At c5, Ada already fits with Ben.
    A shaded mooring may leave no room for Cleo and Dev.
    Type `hint` for a way forward.

## Taking a move back

`undo` puts this lake's boats back as they were before its last change, and shows them. Type it again
to take back the change before that. A *change* is a `moor`, `beat`, `lift` or `clear` that leaves the
boats different, so one `undo` brings back all that a `clear` lifted, and a refused line doesn't count.
An `undo` can't itself be taken back.

Each lake remembers its own latest 100 changes, even while you visit others, and `undo` never takes
you to another lake. A lake that you've won stays won, and its count of hints stays too.

`undo` also puts back the step that the lake's hint had reached just before the change, however far
back you go. So after three `hint`s, `moor a d3 0` and `undo`, the next `hint` repeats the third step,
and `lakes` still says "3 hints". Any hints that were counted in between stay counted.

## Hints

`hint` works from the boats as they lie, toward whichever win takes the fewest moves. A *move* is one
`moor` with a beat. After `lake 6`, `moor a e4 3`, `moor b g3 7` and `moor c l3 9`, it says:

    This lake can be won in 2 moves.
    Cleo needn't change.
    Begin with Ben.
    Type `hint` again for more.

Those who needn't change stay as they are if you follow the hints all the way. A second `hint` adds
"Ben should stay at g3, on another beat", and a third gives the whole move, `moor b g3 9`. The hint
starts again from its first step at every change on that lake, even one that puts the boats back by
hand. Only `undo` brings back the step that it had reached.

If several moves would do, a hint prefers a change of beat, then taking a moored boat elsewhere, then
mooring a singer who's ashore. Ties go to the first singer in the alphabet, then the topmost mooring,
the leftmost, and the lowest beat.

Each step that you're shown counts as one hint, and `lakes` gives each lake's count, as in "won with
2 hints". Repeating the third step is free, and so are all hints on a lake that you've already won.
`clear` keeps the count.

## What's proved

The proofs cover what the game works out, and what a command does once it has been read. Reading your
line, asking for the right shading or hint, and printing the answer are only tested, except that
`mend`'s answer is proved to warn about room whenever it has to.

Winning
- An arrangement is judged a win exactly when every boat is moored and every listener hears the
  voices a whole number of phrases apart, with no two on the same phrase.
- The beat on which a listener hears a voice is its start plus its distance, counted around the
  tune. A full song's delay changes nothing.
- No lake starts as won. One is marked exactly when its boats first win, and stays marked.

Moves
- Boats lie only on open water, one to a mooring, and start on a beat of the tune.
- A command is accepted exactly when the rules allow it. `moor`, `beat` and `lift` do just what you
  ask to the named boat on this lake, and move no other. `clear` empties only this lake. `mend`,
  `look` and going to another lake move no boat.
- A refused command, a line that isn't a command and a blank line change nothing. No command but
  `quit` is taken as leaving the game.

Taking a move back
- `undo` is accepted exactly when this lake remembers a change. It gives each singer the mooring and
  beat that they had before the latest one, or brings them ashore if they were ashore, puts back the
  step that the hint had reached then, and forgets that change. It keeps the count of hints, changes
  nothing on any other lake, and keeps you on this one.
- A lake starts with nothing to undo. It remembers every change and nothing else, and forgets the
  oldest only to keep within 100. So any change can be taken back straight after it's made.

Shading
- A mooring is chosen for shading exactly when no other boat is on it and, on some starting beat, the
  voice would agree there with every other moored voice that isn't left out. It's a `*` exactly when
  the singer's present beat will do.
- A move that would win is never left unshaded. Unless the answer warns about room, each mooring
  that's chosen for shading wins the lake on some beat.
- `mend` leaves out nobody while the other voices agree. Otherwise it finds a group whenever there
  is one, leaves out as few voices as it can, and breaks ties as "Playing" says. Only other moored
  singers are left out, and nothing is ever shaded against two voices that disagree.

Hints
- If a lake can be won, then however its boats lie, a hint finds moves that are all accepted and that
  win. No win takes fewer, and each move is chosen in the order that "Hints" gives. Those who
  "needn't change" are exactly the moored singers whom these moves leave alone.
- `hint` moves no boat and marks no lake as won.
- A hint goes on to its next step, starts again and is counted just as "Hints" says. A lake's count
  never falls, and never changes once that lake is won. It stops at 2^64 - 1.

Crashes
- Nothing that you type crashes the game, as long as memory doesn't run out, and working out an answer
  never goes on forever.
- A line that's too long is never read as a command.

## What's only tested

- Reading a line as a command, reading the lakes' charts, and the loop that passes each line to the
  game and prints its answer. A slip of one key is never read as something that it doesn't spell.
- A line may have 4,096 bytes, with its ending. A longer one is refused without waiting for its end,
  and play goes on after it.
- `mend` and `hint` answer for this lake, and for the singer that you named or the step that you've
  reached.
- Everything that's printed. Generated games, which use every kind of move and change lakes, have
  each answer compared with a separate model (src/model.tests). That covers the map and its shading,
  the count and the names that `mend` gives, the table of delays, the listeners' rows, "in harmony",
  the complaints, how a boat fits where it is, whom the warning about room names and that it's given
  only while someone is ashore or left out, the reasons for refusing a move, what each step of a hint
  says, the answers to `undo`, the list of lakes and the closing song. The welcome, the help, the
  answers to a mistyped line and the widths of columns have examples.
- The advice is true as it reads (src/advice.tests). What `mend` says of a boat's own mooring holds
  for just the voices that it names, and it points to `hint` exactly when no move of that boat would
  make all the moored voices agree. After `undo`, `hint` gives the very words that it would have given
  before the change.
- A hint comes within a tenth of a second. That's timed on each lake with nobody moored, which is
  when it has the most moves to plan.
- Every lake can be won, and following the shading finds every win.
- The answers fit in 80 columns, the game stops once its output is lost, and the exit codes are right.
