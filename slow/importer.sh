#!/bin/sh
# Adds the package to a new program that says `must not panic`, and proves that program. A user's
# build has to find the package's proofs again, so one that only just passes here can fail there.
# Run it from the project's top after changing a proof. It can take a minute.
set -eu
package=$PWD
folder=$(mktemp -d)
trap 'rm -rf "$folder"' EXIT

cd "$folder"
stet new importer tool empty
cd importer
stet add "$package" audit/activity
cat > src/main.stet <<'END'
must not panic

import audit/activity { Change }

fn has_empty_action(take log: List<Change>) -> Bool {
  history = activity.condense(log)
  for stretch in history.overview {
    for action in history.parts_of(stretch) {
      if history.changes_of(action).is_empty() { return true }
    }
  }

  false
}

fn main() -> u8 {
  if has_empty_action([]) { 1 } else { 0 }
}
END
stet prove --fresh
