#!/bin/sh
# Saves and loads real files with the built program, $PROGRAM. It runs in an empty folder.
set -e

# A game at the deepest search goes on the same from a record that's cut short.
"$PROGRAM" --town 7 --play neither --level hard --save whole > unbroken
head -n 17 whole > part
"$PROGRAM" --load part --save part > resumed
cmp part whole
tail -n +16 resumed > expected
tail -n "$(wc -l < expected)" unbroken | cmp - expected

# A record can come through a pipe, which is never saved over. Nor is a device.
mkfifo pipe
head -n 6 whole > pipe &
printf 'save pipe\nsave /dev/null\n' | timeout 60 "$PROGRAM" --load pipe --play both > transcript
test "$(grep -c "^Can't save to .*: it already exists\.$" transcript)" = 2
test -p pipe

# A typed name can be any path.
mkdir folder
(cd folder && printf 'save ../up\nsave %s/absolute\n' "$PWD" | "$PROGRAM" --town 7 > transcript)
cmp up folder/absolute

# A huge record's lines are all counted, and one that isn't text is just a bad line.
{ head -n 6 whole; yes '# comment' | head -n 2000000; printf '\377\376\n'; } > huge
status=0
"$PROGRAM" --load huge > transcript 2> errors || status=$?
test "$status" = 1
test ! -s transcript
grep 'line 2000007:' errors

# Settings can be changed any number of times, late in a game, and a huge one is just a mistake.
head -n 16 whole > late
{
  yes 'play party
level easy' | head -n 400
  printf 'play '; yes both | head -n 4000000 | tr '\n' ' '
  printf '\nlevel hard\nplay neither\n'
} | "$PROGRAM" --load late --play both --save late > transcript
test "$(grep -c '^You now play the Best Man\.$' transcript)" = 200
test "$(grep -c '^Type play and then' transcript)" = 1
cmp late whole

# A huge record's comments are all kept, through a whole game's saves, even one that isn't text.
{ head -n 6 whole; yes '# comment' | head -n 2000000; printf '# \377\376\n'; } > wordy
{ cat wordy; tail -n +7 whole; } > expected
"$PROGRAM" --load wordy --save wordy > transcript
cmp wordy expected

# There can be more saved files than a program may have open, and the first is still its own.
mkdir many
{ seq -f 'save many/%g' 300; echo 'save many/1'; } \
  | (ulimit -n 256; "$PROGRAM" --town 7 --play both) > transcript
test "$(grep -c '^Saving to' transcript)" = 301
