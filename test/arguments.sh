#!/bin/sh
# Checks what the built program, PROGRAM, says to its arguments.

# check ARGUMENT EXIT_CODE OUTPUT ERRORS
check() {
  "$PROGRAM" "$1" >output 2>errors
  code=$?
  [ "$code" = "$2" ] && [ "$(cat output)" = "$3" ] && [ "$(cat errors)" = "$4" ] && return
  echo "with $1 it exited with $code, and said:"
  cat output errors
  exit 1
}

check --help 0 "usage: out-and-in-again
Arrange doors and mealtimes for a street of cats. Press ? in the game for its keys.
  -h, --help" ""

check extra 2 "" "out-and-in-again: it doesn't take any operands (see --help)"
