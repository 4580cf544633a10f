#!/bin/sh
# Follows README.md as a new user would. It adds the package to an empty project by the README's
# command, and runs each of its examples, which has to print what its comments say.
set -eu

package=$(pwd)
readme=$package/README.md
project=$(mktemp -d)
trap 'rm -rf "$project"' EXIT
cd "$project"

head -n 1 "$package/package.stet" > package.stet
name=$(sed -n 's|.*`stet add PATH/TO/THIS/FOLDER \([^`]*\)`.*|\1|p' "$readme")
stet add "$package" "$name"

examples=$(grep -c '^```stet$' "$readme") || { echo "README.md has no example" >&2; exit 1; }
mkdir src
for number in $(seq "$examples"); do
  awk -v wanted="$number" '
    /^```/ { is_wanted = $0 == "```stet" && ++seen == wanted; next }
    is_wanted
  ' "$readme" > src/main.stet

  sed -n 's|.*Console\.print(.*  // ||p' src/main.stet > expected.txt
  if [ ! -s expected.txt ]; then
    echo "README.md's example $number doesn't say what it prints" >&2
    exit 1
  fi

  stet run src/main.stet > printed.txt
  diff -u expected.txt printed.txt
done
