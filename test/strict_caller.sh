#!/bin/sh
# Adds the package to a program that may never panic, which has to prove. The package's own proof
# doesn't show that, since an importer proves what it relies on again.
set -eu

package=$(pwd)
project=$(mktemp -d)
trap 'rm -rf "$project"' EXIT
cd "$project"

head -n 1 "$package/package.stet" > package.stet
stet add "$package" metrics/sustained

mkdir src
cat > src/main.stet <<'END'
must not panic

import metrics/sustained { Tracker }

fn main() {
  var tracker = Tracker.new([1, 2], [3])
  tracker.add(0, 5)
}
END

stet prove
