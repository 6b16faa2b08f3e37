#!/bin/sh
# Tests --out with real links, pipes and devices: what it keeps, what it replaces, and when it's
# checked.
. "$(dirname "$0")/helpers/shell.sh"

"$PROGRAM" in > printed.svg
cat in | "$PROGRAM" -o piped.svg
cmp printed.svg piped.svg
"$PROGRAM" -o redirected.svg < in
cmp printed.svg redirected.svg

# No input is replaced, however each is reached.
cp in original

expect_recipes_kept() {
  expect_exit 2 "$PROGRAM" "$@"
  expect_text err 'would replace the recipes'
  for name in in hard soft folder/chain other; do cmp original $name; done
}

for input in $names; do
  for output in $names "$PWD/in"; do
    expect_recipes_kept $input -o "$output"
    expect_recipes_kept other $input -o "$output"
    expect_recipes_kept other $input other -o "$output"
    expect_recipes_kept -o "$output" < $input
    expect_recipes_kept -o "$output" <> $input
    expect_recipes_kept -o "$output" /dev/stdin < $input
    { read -r _heading; expect_recipes_kept -o "$output"; } < $input
  done
done

# A pipe doesn't say which file its text came from.
cat in | expect_exit 2 "$PROGRAM" -o in
cmp original in
for output in $names other; do
  sort in | expect_exit 2 "$PROGRAM" -o $output
  expect_text err "isn't a poster"
  cmp original $output
done

# An empty file or an earlier poster is replaced, even through a link.
: > poster.svg
ln -s poster.svg latest
expect_exit 0 "$PROGRAM" soft -o latest --title Earlier
expect_text poster.svg Earlier
cat in | "$PROGRAM" -o latest
cmp piped.svg poster.svg

# Printing replaces nothing.
for output in /dev/stdout /dev/fd/1; do
  { echo '<body>'; "$PROGRAM" in -o $output; } > page.html
  { echo '<body>'; cat piped.svg; } | cmp - page.html
done

# Checking an output before the drawing doesn't use it up.
mkfifo pipe
timeout 30 "$PROGRAM" in -o pipe &
timeout 30 cmp piped.svg pipe
wait $!
expect_exit 0 "$PROGRAM" in -o /dev/stderr
cmp piped.svg err
expect_exit 0 "$PROGRAM" in -o /dev/fd/3 3> third
cmp piped.svg third

# A device, such as a terminal, can be both the input and the output.
expect_exit 0 "$PROGRAM" -o /dev/null < /dev/null

# A bad output is reported before the drawing, which takes ten seconds or more for these recipes.
# The crowded ones would also give a warning as it began.
mkdir -p place/folder
seq -f 'salt, i%g' 999 > place/slow
seq -f 'salt, i%g' 1001 > place/crowded
echo "<svg xmlns='http://www.w3.org/2000/svg'/>" > place/logo.svg
: > place/pantry
echo 'Toast:' > bad
ln -s loop place/loop
ln -s nowhere/p.svg place/astray
ln -s folder place/shortcut
ls -AR place > listing

# The program gets two seconds of the processor's time. Of two --out options, the last counts.
run_briefly() (
  ulimit -t 2
  exec "$PROGRAM" -n 1 --overlap 0 -d 100 -o unused.svg "$@"
)

# Takes an exit code and the program's arguments. There has to be one message, and no new file.
expect_early_refusal() {
  refusal_code=$1
  shift
  expect_exit "$refusal_code" run_briefly "$@"
  test ! -s out
  test "$(grep -c 'pairing-blocks: ' err)" = 1
  ls -AR place | cmp listing -
}

# An output that can't be written isn't the input's fault.
expect_unwritable() {
  expect_early_refusal 3 "$@"
  expect_text err "couldn't write the poster"
}

unwritable='nowhere/p.svg nowhere/ crowded/p.svg astray folder shortcut'
unreachable="loop $(printf '%0300d' 0)"
for output in $unwritable $unreachable; do
  for recipes in in place/slow place/crowded; do
    expect_unwritable -o place/$output $recipes
    expect_unwritable -o place/$output $recipes --pantry place/pantry
    expect_unwritable -o place/$output < $recipes
    cat $recipes | expect_unwritable -o place/$output
  done
done

expect_unwritable -o nofolder/p.svg < place/slow
expect_text err nofolder

inputs='place/crowded --pantry place/pantry'
for output in logo.svg crowded pantry; do
  expect_early_refusal 2 -o place/$output $inputs
done

# A bad line comes first, and the check leaves no file behind if a --grid is then refused.
for output in $unwritable logo.svg new.svg; do
  expect_early_refusal 1 -o place/$output bad $inputs
done
expect_early_refusal 2 -o place/new.svg --grid salt $inputs

# A file that appears during the drawing is kept. The warning comes as the drawing begins, and that
# takes some seconds.
awk 'BEGIN { for (n = 0; n < 4000; n++) print "a" int(n / 77) ",b" n % 77 }' > lattice
mkfifo messages
"$PROGRAM" -n 1 --overlap 0 -d 100 lattice -o late.svg 2> messages &
{
  read -r warning
  (set -C; echo 'basil, garlic' > late.svg)
  cat > rest
} < messages
expect_exit 2 wait $!
crowded='4,000 curves will be crowded and slow to draw'
test "$warning" = "pairing-blocks: $crowded, so try a higher --together or --overlap"
expect_text rest "isn't a poster"
echo 'basil, garlic' | cmp - late.svg
