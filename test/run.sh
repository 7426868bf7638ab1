#!/bin/sh
# Tries each command of the built program, $PROGRAM, in an empty folder.
set -eu

printf '[living room]\npower: 9000 4500 560\n-10: 1 2\n' > captures
"$PROGRAM" pack - -o pack < captures
"$PROGRAM" unpack pack | diff captures -
test "$("$PROGRAM" list pack)" = 'living room'
test "$("$PROGRAM" play pack 'living room' power)" = '9000 4500 560'
test "$("$PROGRAM" play pack -- 'living room' -10)" = '1 2'

code=0
"$PROGRAM" play pack 'living room' mute 2> error || code=$?
test "$code" = 1
grep -q 'no button' error

# The summary goes to standard output, so a pack that went there too would be damaged.
cp pack earlier
for name in /dev/stdout /dev/fd/1; do
  test -z "$("$PROGRAM" pack captures -o $name 2> error)"
  grep -q 'standard output' error

  code=0
  "$PROGRAM" pack captures -o $name >> pack 2> error || code=$?
  test "$code" = 2
  cmp pack earlier
done

# An export that dies before it prints leaves no buttons, which is reported whatever the output is.
for name in pack new captures /dev/stdout /dev/null missing/pack .; do
  code=0
  false | "$PROGRAM" pack - -o $name > output 2> error || code=$?
  test "$code" = 1
  test ! -s output
  grep -q 'no buttons' error
done
cmp pack earlier
test ! -e new

# Every command reports output that's lost as it does any file that can't be written.
for command in 'pack captures -o pack' 'explain captures' 'clean captures --ticks 1' \
  'list pack' 'unpack pack'; do
  code=0
  "$PROGRAM" $command > /dev/full 2> error || code=$?
  test "$code" = 2
done
