#!/bin/sh
# Tests the standard streams, and the exit codes that go with them.
. "$(dirname "$0")/helpers/shell.sh"

expect_exit 0 "$PROGRAM" in
expect_text out 'a + b: 3 recipes'

# A list that's lost is reported.
expect_exit 3 sh -c '"$PROGRAM" in --names > /dev/full'
expect_text err "couldn't write the list"

expect_exit 2 "$PROGRAM" missing
expect_text err 'no such file or folder'

expect_exit 0 "$PROGRAM" --help
expect_text out usage
