#!/bin/sh
# Releases a user's library that says `must not panic`, and makes each call that README.md allows
# there. Each kind of group gets a library of its own, since one that also has Int groups can pass
# when the others alone would not.
#
# Run it from the project's top. It takes about two minutes, since `stet add` proves the guards.
set -eu

package=$PWD
library=$(mktemp -d)
trap 'rm -rf "$library"' EXIT
cp package.stet "$library"
cd "$library"
stet add "$package" stats/rates

for group in Text Region Product '(Region, Text)' Int; do
  echo "Groups of $group:"
  cat > strict.stet <<END
pub module

must not panic

import stats/rates { CountError, Counts, NotASubgroup, Rate }

pub type Region = north | south
pub data Product { name: Text, size: Int? }
pub type Group = $group

pub fn others(everyone: Rate<Group>, members: Rate<Group>) -> Rate<Group>? {
  everyone.minus(members) catch _ { return none }
}

pub fn cancel(edit running: Rate<Group>, batch: Rate<Group>) fails NotASubgroup<Group> {
  running.take_away(batch)
}

pub fn count(rows: [(Group, Int, Int)], group: Group) -> Rate<Group> fails CountError {
  var rate = Rate<Group>.new()
  rate.add(group, 1, 2)
  rate.add_all(Rate<Group>.of(rows))
  rates.pool([rate.plus(rate)])
}

pub fn look_up(rate: Rate<Group>, group: Group) -> (Counts?, Map<Group, Int>) {
  (rate.total.minus(rate.counts(group)), rate.sizes())
}
END
  stet release
done
