#!/bin/sh
# Runs README.md's example in a new project, as a user would, and expects the output that it shows.
set -eu
package=$PWD
folder=$(mktemp -d)
trap 'rm -rf "$folder"' EXIT

block() { sed -n "/^\`\`\`$1\$/,/^\`\`\`\$/p" "$package/README.md" | sed '1d;$d'; }

stet new "$folder/example" tool empty > /dev/null
cd "$folder/example"
stet add "$package" local/shakeout > /dev/null
block stet > src/main.stet

block console > "$folder/shown.txt"
{ echo '$ stet run src/main.stet'; stet run src/main.stet; } > "$folder/printed.txt"
diff "$folder/shown.txt" "$folder/printed.txt"
