#!/bin/sh
# Plays the built program, $PROGRAM. It runs in an empty folder.
set -eu

expect_count() {
  found=$(grep -cF -- "$2" out || true)
  [ "$found" = "$1" ] || { echo "expected '$2' on $1 lines, but found it on $found"; exit 1; }
}

# Asks for each yard's solution, and types it back in.
for yard in $(seq 1 10); do
  echo "yard $yard"
  printf 'yard %s\nsolution\n' "$yard" | "$PROGRAM" | grep -E '^  (clear|place|throw|declare|play)'
done > moves
"$PROGRAM" < moves > out
expect_count 10 'YOU WIN!'
expect_count 1 "That's every yard."

# The most crowded history there is: every arrival that can be declared, at both hoops.
{
  printf 'yard 8\nthrow 13 east\n'
  for day in $(seq 1 28); do
    for hoop in X Y; do
      for heading in n e s w; do echo "declare $day $hoop $heading"; done
    done
  done
  echo play
} | "$PROGRAM" > out
expect_count 224 ': declared, '
expect_count 1 'REJECTED. The earliest contradiction is on'

# Bytes that aren't text, and a huge line, are only unknown commands.
{
  printf '\377\376\000\n'
  head -c 5000000 /dev/zero | tr '\0' x
  printf '\nquit\n'
} | "$PROGRAM" > out
expect_count 2 "I don't know that one."
expect_count 1 'See you last Tuesday.'

# A reply arrives while the input is still open.
mkfifo commands replies
"$PROGRAM" < commands > replies &
exec 3> commands 4< replies
echo hint >&3
timeout 20 grep -qm 1 'Hint 1 of 2' <&4
exec 3>&-
wait $!
