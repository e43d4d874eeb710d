#!/bin/sh
# Follows README.md's example in a new project, and compares what it prints with what's shown there.
set -eu

package=$PWD
work=$(mktemp -d)
trap 'rm -rf "$work"' EXIT

# Prints README.md's block of code in this language.
block() { sed -n '/^```'"$1"'$/,/^```$/p' "$package/README.md" | grep -v '^```'; }

cd "$work"
eval "$(block sh | sed 's/PATH_TO_THIS_FOLDER/"$package"/')"
block json > src/emoji.json
block stet > src/main.stet
stet run > "$work/printed"
block text | diff - "$work/printed"
