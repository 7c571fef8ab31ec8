#!/bin/sh
# Plays the built game, $PROGRAM, through a pipe.
set -eu

printf 'moor a c2 0\nmoor b d2 3\nquit\n' | "$PROGRAM" > out
grep -q 'The round falls into step' out
