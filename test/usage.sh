#!/bin/sh
# Gives the built program, PROGRAM, the command lines that start no term. --help exits without
# returning from main, so main.tests can't see its status.

fail() {
  echo "$1" >&2
  exit 1
}

"$PROGRAM" --help >help.out 2>help.err
[ $? = 0 ] || fail "--help didn't give status 0"
grep -q -e "--seed N" help.out || fail "the usage doesn't name --seed N"

"$PROGRAM" --seed 18446744073709551616 >seed.out 2>seed.err
[ $? = 2 ] || fail "a seed that's too large didn't give status 2"
grep -q "out of range" seed.err || fail "a seed that's too large wasn't called out of range"

if grep -q "That was term" help.out help.err seed.out seed.err; then
  fail "a term's number was printed"
fi
