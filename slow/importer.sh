#!/bin/sh
# Adds the package to a new program, as a user would, and checks what that user is told. The
# program proves the claims that rule out the package's guards, and doesn't get proofs/found.
# Then it runs each example in README.md.
# Run it from the top of the project.
set -eu
package=$PWD
program=$(mktemp -d)
trap 'rm -rf "$program"' EXIT
cd "$program"

stet new . tool empty > /dev/null
rm -f src/main.tests
stet add "$package" local/heaviest > added.txt 2>&1 || { cat added.txt; exit 1; }
cat added.txt
if grep -q 'unproved guard\|may not terminate' added.txt; then
  echo "an importer is told of a guard or a loop that isn't proved"
  exit 1
fi

cat > src/main.stet << 'END'
import local/heaviest

fn main() { Console.print("{heaviest.solve([4, 6, 4], [(0, 1), (1, 2)]).weight}") }
END
stet prove
test "$(stet run src/main.stet)" = 8

# Prints the nth block of README.md that's in this language.
block() {
  awk -v fence="\`\`\`$1" -v wanted="$2" '
    $0 == "```" { inside = 0 }
    inside { print }
    $0 == fence { inside = ++seen == wanted }
  ' "$package/README.md"
}

examples=$(grep -c '^```stet$' "$package/README.md")
for example in $(seq "$examples"); do
  block stet "$example" > src/main.stet
  stet run src/main.stet > printed.txt
  block text "$example" | diff - printed.txt
done
echo "README.md's $examples examples print what it says"
