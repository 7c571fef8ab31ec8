# Notes

## Open questions about the spec
None.

## Rules that must always hold
1. I win exactly when every boat is moored and every listener hears the voices a whole number of
   phrases apart, with no two on the same phrase. A lake is marked as won exactly when I have won it,
   and stays so until the game ends.
2. What I'm told a listener hears is the starting beat plus the distance, counted around the tune,
   so a full song's delay counts as none.
3. Every lake can be won.
4. Boats lie only on open water, one to a mooring, and start on a beat of the tune.
5. A move that the rules allow is accepted, and changes only the boat that I named, on this lake.
   One that's refused changes nothing. `look`, `mend`, `hint` and going to another lake move no boat
   and mark no lake as won.
6. The shading never misleads me. A mooring is shaded exactly when it's free and some beat there
   agrees with every other moored voice that the answer doesn't name as left out. `mend` leaves out
   no voice while the others all agree, and never more than it has to, and those voices still count
   toward winning. A move that would win is never left unshaded, and unless I'm warned about room,
   each shaded mooring wins the lake on some beat.
7. A hint never misleads me. No win takes fewer moves than it says, and from any arrangement its
   moves are accepted and win in exactly that many.
8. A lake's count of hints never falls, and never changes once that lake is won.
9. After `undo`, each singer has the mooring and beat that they had just before the change that it
   takes back, or is ashore if they were, and `hint` says what it would have said then. `undo`
   changes nothing on any other lake, and never takes me to one.
10. Nothing that I type crashes the game.

## Other rules
Lakes and moves
- Land and reeds don't slow a voice or turn it aside.
- A lake has one singer for each phrase of its tune.
- After the first three lakes, no win sounds the same on every shore.
- Each lake keeps its boats until the game ends. Nothing is saved.
- `moor` without a beat keeps the boat's beat, or uses 0 if it was ashore. A beat outside the tune
  is refused, and not wrapped around.

What's heard
- A listener's row says "in harmony" when at least two boats are out and that listener finds no
  fault with them, even if others are ashore.
- Early and late are counted in beats to the nearest whole phrase, and are late on a tie. They're
  measured against the voice that most others are in step with, or the first such voice.
- A cell of a listener's row has room for two letters. Three or more voices on one beat show as `A&`.

`mend`, `hint` and `undo`
- The shading is shown once, when it's asked for. It never names a new beat, which is the player's
  to work out. A boat's own mooring counts among those that could mend it.
- Singers are listed alphabetically. The warning about room has one list for those ashore and those
  left out, and is given whether or not there turns out to be room.
- Singers who are only ashore don't make a shading point to `hint`.
- While the boats win, `hint` only says so. `lakes` leaves out a count of 0 hints.
- `undo` answers as a move that left the boats like that would, so it announces a win again. With
  nothing to take back, it's refused.

Input and output
- Commands may be in either case, and blank lines are ignored. A mistake is answered with one line on
  standard output, and play goes on.
- A square outside a1 to z26, or a number too large for 64 bits, is answered with the command's usage.
- `quit` or the end of the input ends the game with exit code 0, won or not. An unknown argument, or
  input that can't be read, ends it with 2. Output that can't be written ends it at once with 3, or
  quietly with 141 if it's a closed pipe.
