#!/bin/sh
# Tests the output and exit codes of the built program, $PROGRAM. It runs in an empty folder.
set -eu

expect_exit() {
  expected_code=$1
  shift
  code=0
  "$PROGRAM" "$@" > stdout 2> stderr || code=$?
  if [ "$code" != "$expected_code" ]; then
    echo "$*: expected exit code $expected_code, but got $code: $(cat stderr)"
    exit 1
  fi
}

printf 'size 3\ntoggle Gate at 0\nnumber Level at 1 when Gate == on\n' > menus
printf '\000\000Z' > block
echo 'Level = 65' > profile
expect_exit 0 menus block profile -o new
printf '\001AZ' | cmp - new
grep -qF 'extra     Gate: off -> on (needed for Level)' stdout

# A refusal leaves an earlier output alone.
expect_exit 3 menus block profile -o new --max-extra 0
printf '\001AZ' | cmp - new

ln -s block link
expect_exit 2 menus block profile -o link
printf '\000\000Z' | cmp - block

# The listing can't end up in the block.
expect_exit 2 menus block profile -o /dev/stdout
grep -qF 'the listing goes to standard output, so the block has to go elsewhere' stderr
[ ! -s stdout ]

expect_exit 0 menus block profile -o /dev/null
expect_exit 2 menus /dev/zero profile -o new

code=0
"$PROGRAM" menus block profile -o unlisted > /dev/full 2> stderr || code=$?
[ "$code" = 4 ]
grep -qF 'the block was written, but not the listing' stderr

# Stripe is the answer that a block of zeros has, but it takes RAID to make it count.
project=$(dirname "$0")/..
head -c 16 /dev/zero > zeros
echo 'RaidLevel = stripe' > profile
expect_exit 0 "$project/example/laptop.menus" zeros profile -o new
grep -qF 'extra     SataMode: AHCI -> RAID (needed for RaidLevel)' stdout
