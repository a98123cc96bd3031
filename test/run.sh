#!/bin/sh
# Plays the built program, $PROGRAM. It runs in an empty folder.
set -eu

expect_count() {
  found=$(grep -cF -- "$2" out || true)
  [ "$found" = "$1" ] || { echo "expected '$2' on $1 lines, but found it on $found"; exit 1; }
}

# Asks for each yard's solution, and types it back in.
for yard in $(seq 1 10); do
  echo "yard $yard"
  printf 'yard %s\nsolution\n' "$yard" | "$PROGRAM" | grep -E '^  (clear|place|throw|declare|play)'
done > moves
"$PROGRAM" < moves > out
expect_count 10 'YOU WIN!'
expect_count 1 "That's every yard."

# The most crowded history there is: every arrival that can be declared, at both hoops.
{
  printf 'yard 8\nthrow 13 east\n'
  for day in $(seq 1 28); do
    for hoop in X Y; do
      for heading in n e s w; do echo "declare $day $hoop $heading"; done
    done
  done
  echo play
} | "$PROGRAM" > out
expect_count 224 ': declared, '
expect_count 1 'REJECTED. The earliest contradiction is on'

# Bytes that aren't text, and a huge line, are only unknown commands.
{
  printf '\377\376\000\n'
  head -c 5000000 /dev/zero | tr '\0' x
  printf '\nquit\n'
} | "$PROGRAM" > out
expect_count 2 "I don't know that one."
expect_count 1 'See you last Tuesday.'

# A huge title is refused, and for its encoding first.
for last in 'x' '\351'; do
  printf 'mirror '
  head -c 5000000 /dev/zero | tr '\0' x
  printf "$last\n"
done | "$PROGRAM" > out
expect_count 1 'Give a title of 1 to 40 characters'
expect_count 1 "The title isn't UTF-8 text."

# A reply arrives while the input is still open.
mkfifo commands replies
"$PROGRAM" < commands > replies &
exec 3> commands 4< replies
echo hint >&3
timeout 20 grep -qm 1 'Hint 1 of 2' <&4
exec 3>&-
wait $!

# A big collection loads, and keeps all of its yards when another is added.
awk 'BEGIN {
  for (n = 1; n <= 20000; n++) {
    print "title Hop " n
    for (row = 1; row <= 4; row++) print ". . . . . . ."
    print "T W C . . . #\nhoop W -5\nallow 0\nthrow 12 east\ndeclare 8 W east\n"
  }
}' > many.yards
printf 'build\nthrow 12 e\ndeclare 7 X e\nkeep One more\n' > keeping
"$PROGRAM" many.yards < keeping > out
expect_count 1 'Kept as yard 20011: One more'
echo yards | "$PROGRAM" many.yards > out
expect_count 20000 '  Hop '
expect_count 1 '20011  One more'
printf 'yard 20010\nmirror Hop 1\n' | "$PROGRAM" many.yards > out
expect_count 1 'Kept as yard 11: Hop 1'
cp many.yards out
expect_count 1 '# . . . C W T'
expect_count 19999 'T W C . . . #'

# A sitting has loaded that collection when another replaces its last yard, so it's refused.
"$PROGRAM" many.yards < commands > replies &
exec 3> commands 4< replies
read -r _ <&4
echo 'mirror One more' | "$PROGRAM" many.yards > out
expect_count 1 'Kept as yard 20011: One more'
cp many.yards before.yards
printf 'yard 2\nmirror One more\n' >&3
exec 3>&-
cat <&4 > out
wait $!
expect_count 1 'Not kept, because the file now has a different yard with that title.'
cmp many.yards before.yards

# The fullest draft there is: four hoops that send back, and every arrival at each.
{
  printf 'build\nput c2 W -1\nput e2 Y -28\nput c4 Z -14\nthrow 12 e\n'
  for day in $(seq 1 28); do
    for hoop in W X Y Z; do
      for heading in n e s w; do echo "declare $day $hoop $heading"; done
    done
  done
  printf 'play\nkeep Crowd\n'
} | "$PROGRAM" none.yards > out
expect_count 448 ': declared, '
expect_count 1 'Only a draft whose plan wins can be kept.'
[ ! -e none.yards ]

# A file that can't be made is only a problem for keep.
"$PROGRAM" no/such/folder.yards < keeping > out
expect_count 1 "Not kept, because the file can't be saved"
