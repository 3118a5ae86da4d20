#!/bin/sh
# Runs each of README.md's examples as a user would, and compares the table with the one shown.
. test/support/readme_program.sh

block stet 1 > src/main.stet
stet run | grep 'frames delivered'

allow_record
block stet 2 > src/main.stet
stet check
stet run > table.csv
block csv 1 | diff - table.csv
test "$(wc -c < P07.record)" -eq 406
