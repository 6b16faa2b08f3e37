#!/bin/sh
# Tests the output and exit codes of the built program, $PROGRAM. It runs in an empty folder.
set -eu

# Runs a command, saves what it prints in the files out and err, and checks its exit code.
expect_exit() {
  expected_code=$1
  shift
  code=0
  "$@" > out 2> err || code=$?
  if [ "$code" != "$expected_code" ]; then
    echo "$*: expected exit code $expected_code, but got $code: $(cat err)"
    exit 1
  fi
}

expect_text() {
  grep -qF -- "$2" "$1" || { echo "expected '$2' in $1, but got: $(cat "$1")"; exit 1; }
}

printf 'a, b\na, b\nb, a\n' > in
expect_exit 0 "$PROGRAM" in
expect_text out 'a + b: 3 recipes'

cat in | "$PROGRAM" -o piped.svg
cmp out piped.svg
"$PROGRAM" -o redirected.svg < in
cmp out redirected.svg

cp in original
cp in other
mkdir folder
ln in hard
ln -s in soft
ln -s ../soft folder/chain
ln -s . here

expect_recipes_kept() {
  expect_exit 2 "$PROGRAM" "$@"
  expect_text err 'would replace the recipes'
  for name in in hard soft folder/chain other; do cmp original $name; done
}

names='in hard soft folder/chain folder/../in here/in'
for input in $names; do
  for output in $names "$PWD/in"; do
    expect_recipes_kept $input -o "$output"
    expect_recipes_kept other $input -o "$output"
    expect_recipes_kept other $input other -o "$output"
    expect_recipes_kept -o "$output" < $input
    expect_recipes_kept -o "$output" <> $input
    expect_recipes_kept -o "$output" /dev/stdin < $input
    { read -r _heading; expect_recipes_kept -o "$output"; } < $input
  done
done

# A pipe doesn't say which file its text came from.
cat in | expect_exit 2 "$PROGRAM" -o in
cmp original in
for output in $names other; do
  sort in | expect_exit 2 "$PROGRAM" -o $output
  expect_text err "isn't a poster"
  cmp original $output
done

# No file is both recipes and a pantry, however each is reached.
expect_both_refused() {
  expect_exit 2 "$PROGRAM" "$@"
  expect_text err "the pantry $pantry is also given as recipes"
  test ! -s out
  test ! -e both.svg
}

for pantry in $names; do
  for input in $names "$PWD/in"; do
    for result in --names --bare --out=both.svg; do
      expect_both_refused --pantry $pantry $result "$input"
      expect_both_refused --pantry $pantry $result other "$input" other
      expect_both_refused --pantry $pantry $result < "$input"
      expect_both_refused --pantry $pantry $result <> "$input"
      expect_both_refused --pantry $pantry $result /dev/stdin < "$input"
      { read -r _heading; expect_both_refused --pantry $pantry $result; } < "$input"
    done
  done
done

pantry=/dev/stdin
expect_both_refused --pantry $pantry < in
expect_both_refused --pantry $pantry in < hard

# That's the reason, even if the file would make a bad pantry.
pantry=soups
printf 'Soup: leek\nStew: leek\n' > soups
expect_both_refused --pantry $pantry soups

# A copy is another file, a pipe can't be told, and standard input may not be the recipes.
expect_exit 0 "$PROGRAM" --pantry in other
expect_exit 0 "$PROGRAM" --pantry in < other
cat in | expect_exit 0 "$PROGRAM" --pantry in
cat in | expect_exit 0 "$PROGRAM" --pantry /dev/stdin in
expect_exit 0 "$PROGRAM" --pantry in other < in
expect_exit 0 "$PROGRAM" --pantry /dev/null < /dev/null

# Even a pantry that can only be read once may be given twice.
mkfifo once
timeout 30 sh -c 'echo "c: a" > once' &
expect_exit 0 timeout 30 "$PROGRAM" in --pantry=once --pantry ./once
expect_text out 'c + b: 3 recipes'

# An empty file or an earlier poster is replaced, even through a link.
: > poster.svg
ln -s poster.svg latest
expect_exit 0 "$PROGRAM" soft -o latest --title Earlier
expect_text poster.svg Earlier
cat in | "$PROGRAM" -o latest
cmp piped.svg poster.svg

# Printing replaces nothing.
for output in /dev/stdout /dev/fd/1; do
  { echo '<body>'; "$PROGRAM" in -o $output; } > page.html
  { echo '<body>'; cat piped.svg; } | cmp - page.html
done

# Checking an output before the drawing doesn't use it up.
mkfifo pipe
timeout 30 "$PROGRAM" in -o pipe &
timeout 30 cmp piped.svg pipe
wait $!
expect_exit 0 "$PROGRAM" in -o /dev/stderr
cmp piped.svg err
expect_exit 0 "$PROGRAM" in -o /dev/fd/3 3> third
cmp piped.svg third

# An output that can't be reached isn't the input's fault.
ln -s loop loop
for output in loop nowhere/poster.svg in/poster.svg folder "$(printf '%0300d' 0)"; do
  expect_exit 3 "$PROGRAM" in -o "$output"
  expect_text err "couldn't write the poster"
  expect_exit 3 "$PROGRAM" -o "$output" < in
  cat in | expect_exit 3 "$PROGRAM" -o "$output"
done

# A list that's lost is reported too.
expect_exit 3 sh -c '"$PROGRAM" in --names > /dev/full'
expect_text err "couldn't write the list"

# A device, such as a terminal, can be both the input and the output.
expect_exit 0 "$PROGRAM" -o /dev/null < /dev/null

expect_exit 2 "$PROGRAM" missing
expect_text err 'no such file or folder'

expect_exit 0 "$PROGRAM" --help
expect_text out usage
