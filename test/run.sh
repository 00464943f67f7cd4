#!/bin/sh
# Talks to the built program, $PROGRAM, with its full search. It runs in an empty folder.
set -eu

# Says each argument as a line, and saves the replies, run together, in the file out.
say() {
  printf '%s\n' "$@" | "$PROGRAM" > lines
  tr '\n' ' ' < lines | tr -s ' ' > out
}

expect_text() {
  grep -qF -- "$1" out || { echo "expected '$1', but got:"; cat lines; exit 1; }
}

expect_no_text() {
  if grep -qF -- "$1" out; then echo "didn't expect '$1', but got:"; cat lines; exit 1; fi
}

# The example in README.md runs just as it's shown.
sed -n '/^    FABLES MADE TO ORDER$/,/^[^ ]/p' "$(dirname "$0")/../README.md" |
  sed '$d; s/^    //' > example
grep -v '^>' example > expected
sed -n 's/^> *//p' example | "$PROGRAM" | diff expected -

# The example in the greeting and in SPEC.md.
say 'those who demand a protector lose their freedom' 'cast sheep, wolf, lion' tell rest 'why moral'
expect_text "the Sheep was left in the Lion's service. MORAL: Those who demand a protector lose"
expect_text 'So she would still have been free.'

say 'those who demand a protector lose their freedom' 'cast mouse, frog' tell
expect_text 'I can find no story with the Mouse and the Frog'

# The liar would have been believed, had he not lied.
say 'those who tell lies are not believed' 'cast fox, wolf, sheep' tell rest 'why moral'
expect_text 'MORAL: Those who tell lies are not believed when they tell the truth. Had the'
expect_text 'So he would have kept a good name.'
sed -i 's/.* MORAL: //' out
expect_no_text 'I know your sort'

# One who lives in safety is nobody's servant.
say 'those who ask for help live in safety' 'cast sheep, wolf, fox' tell rest 'why moral'
expect_text 'MORAL: Those who ask for help live in safety.'
expect_text 'would have been left in fear.'
expect_no_text 'servant'

# The closing sentence doesn't deny a rescue that the replay has just told.
say 'those who ask for help win their freedom' 'cast fox, crow' tell rest 'why moral'
expect_text 'soon had the Fox out.'
expect_text 'So he would not have stayed free.'

# With every animal in the cast, each kind of conduct has a story.
everyone=$(echo animals | "$PROGRAM" | awk '$2 ~ /^(small|middling|great)$/ { printf "%s ", $1 }')
set -- "cast $everyone"
for moral in 1e 2q 3a 4d 5d 6e 7c 8c 9b 10a 11p 12c 13k 14f 15b 16f 17e 18g 19k; do
  set -- "$@" "moral $moral" rest
done
say "$@"
[ "$(grep -c '^MORAL: ' lines)" = 19 ] || { echo 'expected 19 morals, but got:'; cat lines; exit 1; }

# A huge line and bytes that aren't text are just things that he doesn't follow.
{ printf 'moral'; yes ' help' | head -n 500000 | tr -d '\n'; printf '\n\377\033[2J\nquit\n'; } |
  "$PROGRAM" > out
expect_text "I didn't follow that."
expect_text 'Good night.'

# A huge insistence names its animal at the very end.
{ printf 'moral 7 c\ncast fox crow\nrest\ninsist'; yes ' sing' | head -n 500000 | tr -d '\n'; echo ' crow'; } |
  "$PROGRAM" > out
expect_text "Which of the Crow's choices should change?"

# A huge question only begins with one of her deeds.
{ printf 'moral 7 c\ncast fox crow\nrest\nwhy did the crow'; yes ' sing' | head -n 500000 | tr -d '\n'; echo; } |
  "$PROGRAM" > out
expect_text "Which of the Crow's choices do you mean?"

# These are among the slowest searches for a cast, since they try everything and find nothing.
for star in anyone hare; do
  printf 'moral 17 h\nstar %s\ncasts\n' "$star" | timeout 10 "$PROGRAM" > out ||
    { echo "casts failed or took ten seconds, with star $star"; exit 1; }
  expect_text 'I can find no cast for that moral'
done
