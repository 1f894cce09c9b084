#!/bin/sh
# Adds the package to a new program, as a user would. `stet add` doesn't look at claims, so it warns
# of any loop that needs one to show that it ends, even though `must terminate` passes.
set -eu
package=$PWD
user=$(mktemp -d)
trap 'rm -rf "$user"' EXIT
cd "$user"
stet new . tool empty > /dev/null
stet add "$package" trees/reconcile > said 2>&1 || { cat said; exit 1; }
if grep 'may not terminate' said; then exit 1; fi
