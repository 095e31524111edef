# Makes a new program that adds the package as README.md says, and goes to its folder, which is
# removed on exit. A script in test/ or slow/ sources this.
package=$(cd "$(dirname "$0")/.." && pwd)
work=$(mktemp -d)
trap 'rm -rf "$work"' EXIT

# Prints README.md's block in this language that has this number, counting from 1.
block() {
  awk -v fence="\`\`\`$1" -v n="$2" \
    'seen == n && /^```/ { exit } seen == n; $0 == fence { seen++ }' "$package/README.md"
}

# Makes this example the program's main, and puts what it should print in $work/shown.
use_example() {
  block stet "$1" > src/main.stet
  block text "$1" > "$work/shown"
}

cd "$work"
stet new caller tool > /dev/null
cd caller
stet add "$package" local/recordswap > /dev/null
rm src/main.tests
