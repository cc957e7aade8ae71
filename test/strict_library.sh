#!/bin/sh
# Releases a user's library that says `must not panic`.
set -eu

package=$PWD
library=$(mktemp -d)
trap 'rm -rf "$library"' EXIT
cp package.stet "$library"
cd "$library"

cat > strict.stet <<'END'
pub module

must not panic

import stats/rates { Rate }

pub fn others(everyone: Rate<Text>, members: Rate<Text>) -> Rate<Text>? {
  everyone.minus(members) catch _ { return none }
}
END

stet add "$package" stats/rates
stet release
