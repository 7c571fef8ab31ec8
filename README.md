# A Round Across the Lake

This is a placement puzzle for the terminal. You moor singers in boats on a lake, so that their song
sounds right to every listener on the shore.

The song is a *round*, like "Frère Jacques": everyone sings the same tune over and over, but each
singer starts at a different time. The tune is made of *phrases*, which are its lines, and each phrase
lasts the same number of *beats*. A round sounds right when the voices are a whole number of phrases
apart, with no two on the same phrase.

Sound takes time to cross the water, so every voice arrives late, and by a different amount on each
shore. You choose where each boat lies and which beat its singer starts on. You win a lake when all
its boats are moored and the round sounds right to every listener. There are eight lakes, which grow
from two singers and one listener to five of each.

## A first sitting

Build the game and start it, from this folder:

```sh
stet build
tmp/main
```

It prints the rules and the first lake, whose tune has two phrases of four beats. Begin by mooring Ada
at c2, starting on beat 0. In these examples, you type what follows the `>`.

```text
> moor a c2 0
    a b c d e f g
 1  # # # # # # #   Singer  At   Beat   Delay to  1
 2  # # A . . # #   Ada     c2      0             3
 3  1 . . . . . #   Ben     ashore
 4  # # . . . # #
 5  # # # # # # #

Beat        0  1  2  3 |  4  5  6  7
1 Miller    .  .  .  A |  .  .  .  .
```

The map names each square by its column and its row, so c2 is in column c and row 2. A `.` is open
water, which is the only place where a boat can moor. A `#` is land, and on later lakes a `,` is
reeds. A digit is a listener, and a capital letter is a singer's boat.

The table beside the map gives each boat's square, its starting beat and its *delay* to each listener.
A voice takes one beat for each step along a row or a column. Listener 1, the Miller, is two steps
left of Ada and one step down, so her delay is 3.

Under the map, each listener has a row that shows the beat on which they hear each voice begin. Beats
are numbered from 0, and a `|` divides the phrases. Ada starts on 0 and takes 3 beats to arrive, so
the Miller hears her on beat 3. The tune repeats, so a voice that goes past the end of the row comes
back to its start, and a full song's delay counts as none.

Now moor Ben beside her.

```text
> moor b d2 0
    a b c d e f g
 1  # # # # # # #   Singer  At   Beat   Delay to  1
 2  # # A B . # #   Ada     c2      0             3
 3  1 . . . . . #   Ben     d2      0             4
 4  # # . . . # #
 5  # # # # # # #

Beat        0  1  2  3 |  4  5  6  7
1 Miller    .  .  .  A |  B  .  .  .

Miller: against A, B is 1 late.
```

The Miller hears Ben one beat after Ada, and complains. Ben has to arrive a whole phrase after her, on
beat 7. His delay is 4, so start him on beat 3.

```text
> beat b 3
    a b c d e f g
 1  # # # # # # #   Singer  At   Beat   Delay to  1
 2  # # A B . # #   Ada     c2      0             3
 3  1 . . . . . #   Ben     d2      3             4
 4  # # . . . # #
 5  # # # # # # #

Beat        0  1  2  3 |  4  5  6  7
1 Miller    .  .  .  A |  .  .  .  B  in harmony

The round falls into step on every shore. As Ada begins, they hear:

                            Miller
  Lamplight on the water    Ada
  Oars are lying still      Ben

Type `next` to row on.
```

You've won the first lake. Type `next` to go on, or `quit` to leave.

## The commands

Type one command on each line. Name a singer by their initial or their name.

| Command | What it does |
|-|-|
| `moor a c2 0` | It moors or moves Ada's boat to c2, starting on beat 0. You may leave out the beat. |
| `beat a 3` | It changes her starting beat. |
| `lift a` | It brings her ashore. |
| `clear` | It brings everyone on this lake ashore. |
| `undo` | It takes back the last change on this lake. |
| `hint` | It gives a hint, and more of it each time that you ask. |
| `mend b` | It shades the moorings that could mend Ben's voice. |
| `look` | It shows this lake again. |
| `lakes` | It lists the lakes, with your wins and the hints that you've used. |
| `lake 3`, `next` | They take you to any lake, or to the next one. |
| `help`, `quit` | They show the rules, or leave the game. |

### Taking a move back

`undo` puts this lake's boats back as they were before its last change, and shows them. Type it again
to take back the change before that. Each lake remembers its own latest 100 changes, even while you
visit others.

### Asking for a hint

`hint` works from the boats as they lie, toward whichever win takes the fewest moves. A *move* is one
`moor` with a beat. Type `lake 6`, `moor a e4 3`, `moor b g3 7` and `moor c l3 9`, and then ask.

```text
> hint
This lake can be won in 2 moves.
Cleo needn't change.
Begin with Ben.
Type `hint` again for more.
```

Those who needn't change stay as they are if you follow the hints all the way. A second `hint` adds
"Ben should stay at g3, on another beat", and a third gives the whole move, `moor b g3 9`. Each step
counts as one hint, and `lakes` gives each lake's count, as in "won with 2 hints".

### Mending a voice

With two listeners, the right beat is no longer enough. Type `lake 2` and `moor a d2 0`, and then try
Ben at e3. He's late on one bank and early on the other, so no starting beat can please them both.
`mend b` shows where he could go instead.

```text
> moor b e3 4
    a b c d e f g h i
 1  # # # # # # # # #   Singer  At   Beat   Delay to  1  2
 2  # # # A . . # # #   Ada     d2      0             4  7
 3  1 . . . B . . . #   Ben     e3      4             4  5
 4  # # . . . . . . 2
 5  # # # # . . # # #
 6  # # # # # # # # #

Beat        0  1  2 |  3  4  5
1 Miller    .  .  B |  .  A  .
2 Angler    .  A  . |  B  .  .

Miller: against A, B is 1 late.
Angler: against A, B is 1 early.

> mend b
5 moorings could mend Ben's voice, if the other boats stay as they are.

    a b c d e f g h i
 1  # # # # # # # # #   Singer  At   Beat   Delay to  1  2
 2  # # # A . . # # #   Ada     d2      0             4  7
 3  1 . . * B . + . #   Ben     e3      4             4  5
 4  # # * . . + . . 2
 5  # # # # . + # # #
 6  # # # # # # # # #

* works on beat 4, and + on another starting beat.
At e3, Ben can't fit with Ada.
```

There's a `*` at d3, so `moor b d3` wins without a change of beat. Ben's letter hides the shading of
his own mooring, so the last line says how he fits there.

## The finer rules

### What `undo` takes back

A *change* is a `moor`, `beat`, `lift` or `clear` that leaves the boats different. So one `undo` brings
back all that a `clear` lifted, and a refused line doesn't count. An `undo` can't itself be taken back,
and never takes you to another lake. A lake that you've won stays won.

### How hints are chosen and counted

If several moves would do, a hint prefers a change of beat, then taking a moored boat elsewhere, then
mooring a singer who's ashore. Ties go to the first singer in the alphabet, then the topmost mooring,
the leftmost, and the lowest beat.

Each lake has its own hint and its own count. Repeating the third step is free, and so are all hints on
a lake that you've already won. Neither `clear` nor `undo` lowers the count.

The hint starts again from its first step at every change on that lake, even one that puts the boats
back by hand, and at no other time. `undo` puts back the step that it had reached just before the
change, however far back you go. So after three `hint`s, `moor a d3 0` and `undo`, the next `hint`
repeats the third step, and `lakes` still says "3 hints".

### What the shading promises

The line about a boat's own mooring names the voices that the shading is judged against. A hint may
keep other voices, and so leave a boat where it can't fit with these. The line has three more forms,
and the last is for when nobody else is moored.

```text
At d3, on another beat, Ben could fit with Ada.
At d3, Ben already fits with Ada.
Ben already fits at d3.
```

While any other singer is ashore, a shaded mooring may be a dead end, and `mend` says so. After
`lake 8`, the answer to `mend a` ends with "A shaded mooring may leave no room for Ben, Cleo, Dev and
Eli." If there's no such warning, every shaded mooring wins the lake on some beat.

### When the other voices disagree

Two voices *agree* if every listener hears them a whole number of phrases apart, and not on the same
phrase. If the other moored voices disagree among themselves, `mend` shades against a *group*, which is
one or more of them that all agree, and that the chosen voice could join from some free mooring. It
takes the largest group. On a tie it prefers one that the voice already agrees with, on its present
mooring and beat, and then the first in alphabetical order.

A boat that's left out keeps its mooring and still counts toward winning, so the warning about room
names it too, and you're pointed to `hint`. To see this, type `lake 3`, `moor a d2 0` and
`moor b c3 10`, and then ask about Cleo.

```text
> mend c
The other voices disagree, so this leaves out Ben.
13 moorings could put Cleo in harmony with Ada.

    a b c d e f g h i j
 1  # # # # # # # # # #   Singer  At   Beat   Delay to  1  2
 2  # # # A . + . 1 # #   Ada     d2      0             4  5
 3  # . B . + . + . . #   Ben     c3     10             6  3
 4  # + . + . + . + + #   Cleo    ashore
 5  # 2 + . + . + . # #
 6  # # # # + . + # # #
 7  # # # # # # # # # #

+ works, if you find the right starting beat.
A shaded mooring may leave no room for Ben.
Type `hint` for a way forward.
```

If there's no group, or the others all agree but leave no room, you're told that no mooring can mend
the voice, and pointed to `hint`.

## What's proved

The compiler has checked that these statements hold in every game, and not just in those that were
tried.

The proofs cover what the game works out, and what a command does once it has been read. Reading your
line, asking for the right shading or hint, and printing the answer are only tested, except that
`mend`'s answer is proved to warn about room whenever it has to.

### Winning
- An arrangement is judged a win exactly when every boat is moored and every listener hears the
  voices a whole number of phrases apart, with no two on the same phrase.
- The beat on which a listener hears a voice is its start plus its distance, counted around the
  tune. A full song's delay changes nothing.
- No lake starts as won. One is marked exactly when its boats first win, and stays marked.

### Moves
- Boats lie only on open water, one to a mooring, and start on a beat of the tune.
- A command is accepted exactly when the rules allow it. `moor`, `beat` and `lift` do just what you
  ask to the named boat on this lake, and move no other. `clear` empties only this lake. `mend`,
  `look` and going to another lake move no boat.
- A refused command, a line that isn't a command and a blank line change nothing. No command but
  `quit` is taken as leaving the game.

### Undo
- `undo` is accepted exactly when this lake remembers a change. It gives each singer the mooring and
  beat that they had before the latest one, or brings them ashore if they were ashore, puts back the
  step that the hint had reached then, and forgets that change. It keeps the count of hints, changes
  nothing on any other lake, and keeps you on this one.
- A lake starts with nothing to undo. It remembers every change and nothing else, and forgets the
  oldest only to keep within 100. So any change can be taken back straight after it's made.

### Shading
- A mooring is chosen for shading exactly when no other boat is on it and, on some starting beat, the
  voice would agree there with every other moored voice that isn't left out. It's a `*` exactly when
  the singer's present beat will do.
- A move that would win is never left unshaded. Unless the answer warns about room, each mooring
  that's chosen for shading wins the lake on some beat.
- `mend` leaves out nobody while the other voices agree. Otherwise it finds a group whenever there
  is one, leaves out as few voices as it can, and breaks ties as described above. Only other moored
  singers are left out, and nothing is ever shaded against two voices that disagree.

### Hints
- If a lake can be won, then however its boats lie, a hint finds moves that are all accepted and that
  win. No win takes fewer, and each move is chosen in the order that's given above. Those who
  "needn't change" are exactly the moored singers whom these moves leave alone.
- `hint` moves no boat and marks no lake as won.
- A hint goes on to its next step, starts again and is counted just as described above. A lake's count
  never falls, and never changes once that lake is won. It stops at 2^64 - 1.

### Crashes
- Nothing that you type crashes the game, as long as memory doesn't run out, and working out an answer
  never goes on forever.
- A line that's too long is never read as a command.

## What's only tested

The rest is checked on examples and on generated games.

- Lines are read as the right commands, the lakes' charts are read correctly, and each line is passed
  to the game and answered. A slip of one key is never read as something that it doesn't spell.
- A line may have 4,096 bytes, with its ending. A longer one is refused without waiting for its end,
  and play goes on after it.
- `mend` and `hint` answer for this lake, and for the singer that you named or the step that you've
  reached.
- What's printed is right. Generated games, which use every kind of move and change lakes, have
  each answer compared with a separate model (src/model.tests). That covers the map and its shading,
  the count and the names that `mend` gives, the table of delays, the listeners' rows, "in harmony",
  the complaints, how a boat fits where it is, whom the warning about room names and that it's given
  only while someone is ashore or left out, the reasons for refusing a move, what each step of a hint
  says, the answers to `undo`, the list of lakes and the closing song. The welcome, the help, the
  answers to a mistyped line and the widths of columns have examples.
- The advice is true as it reads (src/advice.tests). What `mend` says of a boat's own mooring holds
  for just the voices that it names, and it points to `hint` exactly when no move of that boat would
  make all the moored voices agree. After `undo`, `hint` gives the very words that it would have given
  before the change.
- A hint comes within a tenth of a second. That's timed on each lake with nobody moored, which is
  when it has the most moves to plan.
- Every lake can be won, and following the shading finds every win.
- The answers fit in 80 columns, the game stops once its output is lost, and the exit codes are right.

## Finding your way in the code

All the code is in src/. `stet prove` checks the proofs, and `stet test --scripts` runs the tests.

- main.stet reads each line, and dialog.stet has it read by command.stet, carried out and answered.
- game.stet says what each command does, and puzzle.stet holds one lake's state.
- hearing.stet judges a win, mending.stet and grouping.stet choose the shading, and planning.stet and
  solving.stet find the hints.
- chart.stet, report.stet and finale.stet print a lake, and answers/ has the answers to `mend`, `hint`,
  `lakes` and mistakes.
- examples/ has a file of example sittings for each feature, which play.tests plays. dialog.tests and
  advice.tests play generated ones, and main.tests tries input and output.
