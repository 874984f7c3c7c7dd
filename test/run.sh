#!/bin/sh
# Tests the output and exit codes of the built program, $PROGRAM. It runs in an empty folder.
set -eu
. "$(dirname "$0")/helpers.sh"

echo 'show 2d6' > two.dice
expect_exit 0 two.dice
expect_text out '7  16.67%    58.33%  ██████████████████████████████  1/6'

expect_exit 1 -e 'show 1 / (d6 - 1)'
expect_text err '-e:1:8: this can divide by zero'

expect_exit 2 missing
expect_text err 'no such file or folder'

expect_exit 0 --help
expect_text out usage
