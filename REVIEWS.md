# Reviews

The owner has since settled all four of the questions below, and NOTES.md has the rules as they now are.

## 2027-01-08, at f601b43, after `undo` was added

**No bug found.**

### What I tried, on the built game
- 40 generated sittings, about 100,000 lines on all eight lakes, against a model that I wrote for this
  review. Every answer matched byte for byte, and fitted in 80 columns. They mixed `undo` with wins,
  hints, `clear`, refused lines, moves that change nothing and visits to other lakes. They went past
  100 changes and took them all back, mended voices that disagree, and followed hints to a win.
- The ticket's 7 cases, the 15 older ones (one as turned), and README.md's examples. All match.
- A search for every win. Each lake has some, and after the third none sounds the same on every shore.
- Lines of 4,095 to 4,098 bytes and around 64 KiB, ending in LF, CR LF or nothing, from a file, from a
  pipe, and split at the limit. Also NUL, bytes that aren't UTF-8, a byte-order mark, signs, and
  numbers at the ends of 64 bits.
- A real terminal, with a long pause and Ctrl-D; the game's output as its input; full or closed output;
  a folder as input; and unknown arguments.
- Size: 200,000 moves and undos take 1 s, a line of 200 MB takes 0.14 s, and a hint on the largest lake,
  with nobody moored, takes 5 ms.

### For the owner to decide
Both are as NOTES.md says, so neither is a bug.
1. **After `undo`, the same hint is counted again.** On lake 1, type `hint` three times, `moor a d3`,
   `undo`, and `hint` three times more. Both runs end with `moor a c2 0`, and `lakes` says "6 hints",
   though repeating the third step is otherwise free. Should `undo` put the hint's step back too?
2. **A shaded mooring may be part of no win, while others are ashore.** After `lake 8`, `mend a` shades
   all 69 moorings, but only 11 are in any win. After `moor a h3 0`, `mend b` offers one mooring, though
   `hint` says that a win still takes 5 moves, so Ada has to move again. Only the advice on lakes 4
   and 5 warns of such dead ends. Should `mend` or the help say so?

## 2027-01-08, at c6c44e3, a second look at the same code

**No bug found.**

### What I tried, on the built game
The first review compared answers with a model. This one asks whether they hold up when a player acts
on them, and whether they fit each other.
- All 18,450 arrangements of lakes 1 and 2, and about 14,500 on the others: random, close to a win, or
  with several voices on one beat. Correcting each "early" and "late" by the stated amount always puts
  that listener's voices in step. Every shared phrase is named, `mend`'s count matches its map and key
  for every singer, and no line passes 79 columns.
- Hints followed to a win from all of those on lakes 1 and 2, and 500 on each other lake. The moves
  left always fall by one, and nobody who "needn't change" is later told to.
- The closing song for all 5,802 winning sets of boats, with the singers shuffled. Each is on the line
  that would be reaching that shore.
- The lakes' advice against their wins. It's fair, though weak on lake 6, where only 4 of the 12
  moorings with the most partners are in a win.
- Tabs, a lone CR, an arrow key, Unicode spaces and look-alikes, leading zeros, and pasted backticks.
- A terminal with Ctrl-C, Ctrl-D in mid-line, Ctrl-S and Ctrl-Q, stopping and resuming, and hanging up.
  Also non-blocking pipes, a reader that stalls for 70 s (no output is lost), closed input, an empty
  environment and `--help`. A terminal cuts a typed line to 4,096 bytes before the game sees it, so
  there `quit`, 5,000 spaces and `x` is read as `quit`.

### For the owner to decide
Both are as NOTES.md says, so neither is a bug. The two questions above are still open.

3. **`hint` and `mend` can give opposite advice about the same boats.** After `lake 3`, `moor a c3 6`,
   `moor b h5 9` and `moor c g5 9`, the second `hint` says "Ada should stay at c3, on another beat",
   and `mend a` says "Ada can't stay at c3". The hint keeps Cleo, while `mend` breaks a tie by the
   alphabet and says that it leaves her out. I saw this on each of lakes 3 to 8. Should `mend`'s last
   line name the group that it's judged against, or its ties go to the voices that the hint keeps?
4. **Every singer can "already fit" when the boats don't win.** After `lake 5`, `moor a c5 4`,
   `moor b c6 0`, `moor c g6 10` and `moor d g7 0`, `mend` ends with "… already fits at …" for all four,
   though a win is 3 moves away. They're two pairs, and each answer leaves out the other pair. README.md
   says that a boat that's left out needs mending too, so a player is sent from one pair to the other
   and back. It's rare: 1 of the 263 arrangements of two agreeing pairs that I tried on that lake.
   Should "already fits" point to `hint` when voices are left out?
