#!/bin/sh
# Adds the package to a new program as README.md says, and checks that the page's first example
# prints the report that's shown below it.
set -e
package=$PWD
folder=$(mktemp -d)
trap 'rm -rf "$folder"' EXIT

# Prints README.md's first block of code in the given language.
first_block() {
  awk -v fence="\`\`\`$1" '
    is_inside && $0 == "```" { exit }
    is_inside { print }
    $0 == fence { is_inside = 1 }
  ' "$package/README.md"
}

cd "$folder"
stet new . tool empty
stet add "$package" local/damagemap
echo "  may use tasks" >>package.stet
first_block stet >src/main.stet
stet build src/main.stet --dev -o main
./main >printed

# The report ends with a newline, and `Console.print` adds another.
{ first_block text; echo; } | diff - printed
