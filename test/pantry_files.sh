#!/bin/sh
# Tests that no file is both recipes and a pantry, however each is reached, and that a pantry is
# only read once.
. "$(dirname "$0")/helpers/shell.sh"

expect_both_refused() {
  expect_exit 2 "$PROGRAM" "$@"
  expect_text err "the pantry $pantry is also given as recipes"
  test ! -s out
  test ! -e both.svg
}

for pantry in $names; do
  for input in $names "$PWD/in"; do
    for result in --names --bare --out=both.svg; do
      expect_both_refused --pantry $pantry $result "$input"
      expect_both_refused --pantry $pantry $result other "$input" other
      expect_both_refused --pantry $pantry $result < "$input"
      expect_both_refused --pantry $pantry $result <> "$input"
      expect_both_refused --pantry $pantry $result /dev/stdin < "$input"
      { read -r _heading; expect_both_refused --pantry $pantry $result; } < "$input"
    done
  done
done

pantry=/dev/stdin
expect_both_refused --pantry $pantry < in
expect_both_refused --pantry $pantry in < hard

# That's the reason, even if the file would make a bad pantry.
pantry=soups
printf 'Soup: leek\nStew: leek\n' > soups
expect_both_refused --pantry $pantry soups

# A copy is another file, a pipe can't be told, and standard input may not be the recipes.
expect_exit 0 "$PROGRAM" --pantry in other
expect_exit 0 "$PROGRAM" --pantry in < other
cat in | expect_exit 0 "$PROGRAM" --pantry in
cat in | expect_exit 0 "$PROGRAM" --pantry /dev/stdin in
expect_exit 0 "$PROGRAM" --pantry in other < in
expect_exit 0 "$PROGRAM" --pantry /dev/null < /dev/null

# Even a pantry that can only be read once may be given twice.
mkfifo once
timeout 30 sh -c 'echo "c: a" > once' &
expect_exit 0 timeout 30 "$PROGRAM" in --pantry=once --pantry ./once
expect_text out 'c + b: 3 recipes'
