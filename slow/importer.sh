#!/bin/sh
# Adds the package to a new project, as a user would, and runs the README's examples there.
# An importer doesn't prove our claims, so it can refuse code that passes in this folder.
# It takes over a minute, so the gate leaves it out. Run it from the top folder before you finish.
set -eu

package=$PWD
project=$(mktemp -d)
trap 'rm -rf "$project"' EXIT
cd "$project"

stet new . tool empty
stet add "$package" local/growth

sed -n '/^```stet$/,/^```$/p' "$package/README.md" | grep -v '^```' > src/readme.tests
grep -q '^test ' src/readme.tests
stet test src/readme.tests
