# Reviews

## 2027-01-08, at f601b43, after `undo` was added

**No bug found.**

### What I tried, on the built game
- 40 generated sittings, about 100,000 lines on all eight lakes, against a model that I wrote for this
  review. Every answer matched byte for byte, and fitted in 80 columns. They mixed `undo` with wins,
  hints, `clear`, refused lines, moves that change nothing and visits to other lakes. They went past
  100 changes and took them all back, mended voices that disagree, and followed hints to a win.
- The ticket's 7 cases, the 15 older ones (one as turned), and README.md's examples. All match.
- A search for every win. Each lake has some, and after the third none sounds the same on every shore.
- Lines of 4,095 to 4,098 bytes and around 64 KiB, ending in LF, CR LF or nothing, from a file, from a
  pipe, and split at the limit. Also NUL, bytes that aren't UTF-8, a byte-order mark, signs, and
  numbers at the ends of 64 bits.
- A real terminal, with a long pause and Ctrl-D; the game's output as its input; full or closed output;
  a folder as input; and unknown arguments.
- Size: 200,000 moves and undos take 1 s, a line of 200 MB takes 0.14 s, and a hint on the largest lake,
  with nobody moored, takes 5 ms.

### For the owner to decide
Both are as NOTES.md says, so neither is a bug.
1. **After `undo`, the same hint is counted again.** On lake 1, type `hint` three times, `moor a d3`,
   `undo`, and `hint` three times more. Both runs end with `moor a c2 0`, and `lakes` says "6 hints",
   though repeating the third step is otherwise free. Should `undo` put the hint's step back too?
2. **A shaded mooring may be part of no win, while others are ashore.** After `lake 8`, `mend a` shades
   all 69 moorings, but only 11 are in any win. After `moor a h3 0`, `mend b` offers one mooring, though
   `hint` says that a win still takes 5 moves, so Ada has to move again. Only the advice on lakes 4
   and 5 warns of such dead ends. Should `mend` or the help say so?
