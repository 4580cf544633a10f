#!/bin/sh
# Follows README.md as a new user would. It adds the package to an empty project by the README's
# command, and runs the README's example, which has to print what its comments say.
set -eu

package=$(pwd)
readme=$package/README.md
project=$(mktemp -d)
trap 'rm -rf "$project"' EXIT
cd "$project"

mkdir src
sed -n '/^```stet$/,/^```$/{/^```/!p;}' "$readme" > src/main.stet
sed -n 's|.*Console\.print(.*  // ||p' src/main.stet > expected.txt
if [ ! -s expected.txt ]; then
  echo "README.md has no example that says what it prints" >&2
  exit 1
fi

head -n 1 "$package/package.stet" > package.stet
name=$(sed -n 's|.*`stet add PATH/TO/THIS/FOLDER \([^`]*\)`.*|\1|p' "$readme")
stet add "$package" "$name"

stet run src/main.stet > printed.txt
diff -u expected.txt printed.txt
