#!/bin/sh
# Tests --out with real links, pipes and devices: what it keeps, what it replaces, and when it's
# checked.
. "$(dirname "$0")/helpers/shell.sh"

"$PROGRAM" in > printed.svg
cat in | "$PROGRAM" -o piped.svg
cmp printed.svg piped.svg
"$PROGRAM" -o redirected.svg < in
cmp printed.svg redirected.svg

# No input is replaced, however each is reached.
cp in original

expect_recipes_kept() {
  expect_exit 2 "$PROGRAM" "$@"
  expect_text err 'would replace the recipes'
  for name in in hard soft folder/chain other; do cmp original $name; done
}

for input in $names; do
  for output in $names "$PWD/in"; do
    expect_recipes_kept $input -o "$output"
    expect_recipes_kept other $input -o "$output"
    expect_recipes_kept other $input other -o "$output"
    expect_recipes_kept -o "$output" < $input
    expect_recipes_kept -o "$output" <> $input
    expect_recipes_kept -o "$output" /dev/stdin < $input
    { read -r _heading; expect_recipes_kept -o "$output"; } < $input
  done
done

# A pipe doesn't say which file its text came from.
cat in | expect_exit 2 "$PROGRAM" -o in
cmp original in
for output in $names other; do
  sort in | expect_exit 2 "$PROGRAM" -o $output
  expect_text err "isn't a poster"
  cmp original $output
done

# An empty file or an earlier poster is replaced, even through a link.
: > poster.svg
ln -s poster.svg latest
expect_exit 0 "$PROGRAM" soft -o latest --title Earlier
expect_text poster.svg Earlier
cat in | "$PROGRAM" -o latest
cmp piped.svg poster.svg

# Printing replaces nothing.
for output in /dev/stdout /dev/fd/1; do
  { echo '<body>'; "$PROGRAM" in -o $output; } > page.html
  { echo '<body>'; cat piped.svg; } | cmp - page.html
done

# Checking an output before the drawing doesn't use it up.
mkfifo pipe
timeout 30 "$PROGRAM" in -o pipe &
timeout 30 cmp piped.svg pipe
wait $!
expect_exit 0 "$PROGRAM" in -o /dev/stderr
cmp piped.svg err
expect_exit 0 "$PROGRAM" in -o /dev/fd/3 3> third
cmp piped.svg third

# An output that can't be reached isn't the input's fault.
ln -s loop loop
for output in loop nowhere/poster.svg in/poster.svg folder "$(printf '%0300d' 0)"; do
  expect_exit 3 "$PROGRAM" in -o "$output"
  expect_text err "couldn't write the poster"
  expect_exit 3 "$PROGRAM" -o "$output" < in
  cat in | expect_exit 3 "$PROGRAM" -o "$output"
done

# A device, such as a terminal, can be both the input and the output.
expect_exit 0 "$PROGRAM" -o /dev/null < /dev/null
