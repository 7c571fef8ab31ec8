# Notes

## Open questions about the spec
None.

## Rules that must always hold
1. I win exactly when every boat is moored and every listener hears the voices a whole number of
   phrases apart, with no two on the same phrase. Any such arrangement counts.
2. What I'm told a listener hears is the starting beat plus the distance, counted around the tune,
   so a full song's delay counts as none.
3. The shading never misleads me: a mooring is shaded exactly when it's free and some beat there
   agrees with every other moored voice that the answer doesn't name as left out. A move that would
   win is never left unshaded.
4. Boats lie only on open water, one to a mooring, and start on a beat of the tune.
5. A move that the rules allow is accepted, and changes only the boat that I named, on this lake.
   One that's refused changes nothing. `look`, `mend` and going to another lake move no boat.
6. Every lake can be won.
7. Nothing that I type crashes the game.
8. A lake is marked as won exactly when I have won it, and stays so until the game ends.
9. `mend` leaves out no voice while the others all agree, and never more voices than it has to. A
   voice that it leaves out still counts toward winning.
10. A hint never misleads me. No win takes fewer moves than it says, and from any arrangement its
    moves are accepted and win in exactly that many.
11. `hint` moves no boat and marks no lake as won.
12. A lake's count of hints never falls, and never changes once that lake is won.
13. After `undo`, each singer has the mooring and beat that they had before the change that it takes
    back, or is ashore if they were ashore.
14. `undo` changes nothing on any other lake, and never takes me to one.
15. If `mend` shades moorings and gives no warning about room, each of them wins the lake on some beat.
16. After `undo`, `hint` says what it would have said just before the change that was taken back.

## Other rules
- Distance is steps along rows and columns. Land and reeds don't slow a voice or turn it aside.
- A lake has one singer for each phrase of its tune. Beats are numbered from 0.
- `moor` without a beat keeps the boat's beat, or uses 0 if it was ashore. A beat outside the tune
  is refused, and not wrapped around.
- A listener's row says "in harmony" when at least two boats are out and that listener finds no
  fault with them, even if others are ashore.
- Early and late are counted in beats to the nearest whole phrase, and are late on a tie. They're
  measured against the voice that most others are in step with, or the first such voice.
- A cell of a listener's row has room for two letters. Three or more voices on one beat show as `A&`.
- Two voices *agree* if every listener hears them a whole number of phrases apart, and not on the
  same phrase.
- If every two of the other moored voices agree, or there are fewer than two, `mend` shades against
  them all, even if that shades nothing.
- Otherwise it shades against a *group*: one or more of them, every two of which agree, that the
  chosen voice could join from some free mooring, on some beat. It takes the largest, then one that
  the voice already agrees with on its present mooring and beat, then the first in alphabetical order
  (AB, AC, BC). If there's no group, it says "No mooring can mend …", which always points to `hint`.
- That answer names the moored singers who are left out, and then the group, each alphabetically. Its
  count, map and key are judged against the group. A boat that's left out still takes up its mooring.
- If the chosen singer is moored, the key is followed by a sentence on whether they fit where they
  are. It names the voices that the shading is judged against, whether or not any are left out. If
  nobody else is moored, it's just "Ada already fits at h3."
- While any other singer is ashore or left out, a shading then says "A shaded mooring may leave no
  room for …", and names them all together, alphabetically. It does so on every lake, whether or not
  there turns out to be room.
- A shading that leaves a moored voice out ends with "Type `hint` for a way forward." Singers who are
  only ashore don't bring that line.
- The shading is shown once, when it's asked for. It never names a new beat, which is the player's
  to work out. A boat's own mooring counts among those that could mend it.
- A *move* is one accepted `moor` with a beat. It's *good* if it lowers by one the fewest moves to any
  win. Of the good moves, a hint takes one that changes only a beat, then one that takes a moored boat
  elsewhere, then one from the shore. Ties go to the first singer, then the topmost mooring, then the
  leftmost, then the lowest beat.
- A hint's first step gives the fewest moves, any moored singers whom the hinted moves would never
  change on the way to the win, and who begins. The second adds where, and the third the whole move,
  which is then repeated. While the boats win, `hint` only says so.
- Each lake keeps its own step, and starts again at every change, even one that puts the boats back by
  hand. A line that leaves them as they were, such as `clear` on an empty lake, doesn't start it again.
- Each lake counts one hint for each step that's shown before its first win, and none for repeating
  the third. `clear` keeps the count, and `lakes` gives it unless it's 0.
- A *change* is a `moor`, `beat`, `lift` or `clear` that leaves the boats different. Each lake
  remembers its latest 100, through visits to other lakes. `undo` takes back the latest one and
  forgets it, and is never itself a change. It answers as a move that left the boats like that would,
  or says "There's nothing to undo on this lake." and changes nothing.
- `undo` puts back the boats, and the step that this lake's hint had reached just before that change.
  The next `hint` goes on from there, and is counted as usual. A lake stays won (rule 8) and keeps its
  count of hints (rule 12), with any that were counted in between.
- Any lake can be visited at any time. Each keeps its boats until the game ends. Nothing is saved.
- After the first three lakes, no win sounds the same on every shore.
- Commands may be in either case, and blank lines are ignored. A mistake is answered with one line on
  standard output, and play goes on.
- A line of more than 4,096 bytes, with its ending, is refused as a mistake and skipped.
- A square outside a1 to z26, or a number too large for 64 bits, is answered with the command's usage.
- `quit` or the end of the input ends the game with exit code 0, won or not. An unknown argument, or
  input that can't be read, ends it with 2. Output that can't be written ends it at once with 3, or
  quietly with 141 if it's a closed pipe.
- The game's answers fit in 80 columns.
