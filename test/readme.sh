#!/bin/sh
# Runs README.md's first example in a new program, and compares what it prints with what's shown.
set -e
package=$PWD
program=$(mktemp -d)
trap 'rm -rf "$program"' EXIT

first_block() {
  awk -v fence="\`\`\`$1" '$0 == fence { inside = 1; next } inside && $0 == "```" { exit } inside' \
    "$package/README.md"
}

cd "$program"
stet new . tool empty
rm -f src/main.tests
stet add "$package" trail/records
first_block stet > src/main.stet
first_block text > shown.txt
stet run > printed.txt
diff shown.txt printed.txt
