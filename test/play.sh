#!/bin/sh
# Plays whole games against the built program, $PROGRAM. It runs in an empty folder.
set -e

# Answers each prompt only once it has arrived, by asking for a hint and taking it.
follow_hints() {
  advice=hint
  while IFS= read -r line; do
    printf '%s\n' "$line" >> transcript
    case $line in
      'The old bridge keeper would swing '*) advice=${line#*would swing } ;;
      Round*) printf '%s\n' "$advice"; advice=hint ;;
    esac
  done
}

# Hints come from the hard level, so they should beat the easy one.
expect_win() {
  : > transcript
  timeout 60 "$PROGRAM" --town 7 --play "$1" --level easy < typed | follow_hints > typed
  tail -n 1 transcript | grep "The $2 wins!"
}

mkfifo typed
expect_win party 'Best Man'
expect_win barges Harbormaster

# The largest town number and the deepest search. Every line fits an 80-column terminal.
"$PROGRAM" --town 18446744073709551615 --play neither --level hard > transcript
tail -n 1 transcript | grep -E 'wins!|draw'
test "$(grep -c '.\{80\}' transcript)" = 0

# A random town can be played again by its number.
"$PROGRAM" --play neither > transcript
"$PROGRAM" --play neither --town "$(sed -n '1s/.*town //p' transcript)" | cmp - transcript

# A huge line and one that isn't text are just mistakes.
{ head -c 20000000 /dev/zero; printf '\n\377\376\n'; } | "$PROGRAM" --town 7 > transcript
test "$(grep -c '^Type a bridge' transcript)" = 2
