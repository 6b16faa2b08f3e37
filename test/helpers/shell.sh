# What the shell scripts share. Each runs in an empty folder, with the built program in $PROGRAM.
set -eu

# Runs a command, saves what it prints in the files out and err, and checks its exit code.
expect_exit() {
  expected_code=$1
  shift
  code=0
  "$@" > out 2> err || code=$?
  if [ "$code" != "$expected_code" ]; then
    echo "$*: expected exit code $expected_code, but got $code: $(cat err)"
    exit 1
  fi
}

expect_text() {
  grep -qF -- "$2" "$1" || { echo "expected '$2' in $1, but got: $(cat "$1")"; exit 1; }
}

# The file "in" has recipes, and each of $names leads to it. "other" is only a copy.
printf 'a, b\na, b\nb, a\n' > in
cp in other
mkdir folder
ln in hard
ln -s in soft
ln -s ../soft folder/chain
ln -s . here
names='in hard soft folder/chain folder/../in here/in'
