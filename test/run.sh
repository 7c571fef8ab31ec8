#!/bin/sh
# Plays the built game, $PROGRAM, through a pipe.
set -eu

printf 'moor a c2 0\nmoor b d2 3\nquit\n' | "$PROGRAM" > out
grep -q 'The round falls into step' out

# A line of 20 MB, and one that isn't UTF-8, are refused like any other, and play goes on.
{
  head -c 20000000 /dev/zero | tr '\0' x
  printf '\nmoor \377\376 c2\nmoor a c2 0\nmoor b d2 3'
} | "$PROGRAM" > out
grep -q "That isn't a command" out
grep -q 'Name a singer' out
grep -q 'The round falls into step' out

# Input that can't be read, such as a folder, ends the game with 2.
status=0
"$PROGRAM" < . > out 2> errors || status=$?
test "$status" = 2
grep -q '^round: ' errors

# Once its answers are being lost, the game stops with 3, however much input is left.
status=0
yes look | timeout 20 "$PROGRAM" > /dev/full 2> errors || status=$?
test "$status" = 3
grep -q '^round: output was lost' errors

# If the reader has gone, it stops quietly with 141.
yes look | { timeout 20 "$PROGRAM" 2> errors || echo $? > status; } | head -n 1 > out
test "$(cat status)" = 141
test ! -s errors

# A long sitting on the largest lake, which asks for the shading each time.
{
  printf 'lake 8\nmoor a h4 0\nmoor b k4 6\nmoor c n4 12\nmoor d m7 13\n'
  yes 'mend e' | head -n 5000
} | "$PROGRAM" > out
test "$(grep -c "could mend Eli's voice" out)" = 5000

# The same when the other voices disagree, which costs more, since a group has to be chosen.
{
  printf 'lake 8\nmoor a m8 4\nmoor b j9 12\nmoor c j6 0\nmoor d g9 6\nmoor e g6 6\n'
  yes 'mend e' | head -n 5000
} | "$PROGRAM" > out
test "$(grep -c 'could put Eli in harmony with Ada, Cleo and Dev' out)" = 5000

# A hint comes within a tenth of a second on every lake. An empty one has the longest way to go.
for lake in 1 2 3 4 5 6 7 8; do
  { echo "lake $lake"; yes hint | head -n 100; } | timeout 10 "$PROGRAM" > out
  test "$(grep -c 'This lake can be won in' out)" = 100
done

# After 20,000 changes on the largest lake, just the last 100 can be taken back.
{
  printf 'lake 8\nmoor a h4 0\nmoor b k4 6\nmoor c n4 12\nmoor d m7 13\nmoor e g8 9\n'
  yes "$(printf 'lift e\nmoor e g8 9')" | head -n 20000
  yes undo | head -n 150
} | "$PROGRAM" | tail -n 5000 > out
test "$(grep -c "There's nothing to undo" out)" = 50
