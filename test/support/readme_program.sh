# The README's scripts source this. It makes a program by README.md's own commands, in a folder
# that's removed at the end, and leaves the script in that program.
set -eu
package=$PWD
work=$(mktemp -d)
trap 'rm -rf "$work"' EXIT

# Prints the README's nth block of code in this language.
block() {
  awk -v start="\`\`\`$1" -v n="$2" \
    '$0 == "```" { inside = 0 } inside { print } $0 == start { inside = ++seen == n }' \
    "$package/README.md"
}

# Replaces the program's limits with those that README.md gives for saving a record.
allow_record() {
  block text 1 > "$work/limits"
  sed -e "/^limits /r $work/limits" -e '/^limits /d' -e '/^  may /d' package.stet > "$work/edited"
  mv "$work/edited" package.stet
}

cd "$work"
eval "$(block sh 1 | sed 's|PATH/TO/beamlink|"$package"|')"
