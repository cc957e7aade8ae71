# Notes

## Open questions
The spec leaves these open. Each has the answer that the package gives today.

- **Can a numerator be larger than its denominator?** Yes. Visits per patient is a rate too, and a
  return can be counted before its order is. Like 0 out of 0, 3 out of 0 has no value.
- **What is "reduced by a subgroup"?** Subtracting the subgroup's counts, group by group. Whole
  groups can be left out too.
- **Should a subgroup be refused if what's left is over 100%?** It isn't, since a numerator may be the
  larger. So 9 out of 10, less 0 out of 8, is 9 out of 2. For a true proportion that subgroup can't
  exist, but refusing it would take a separate kind of rate.
- **What if I reweight June to May's sizes, and May had no orders in one of June's groups?** It's
  refused, even if May had returns there. To leave the group out, use `without` or give it a size of
  0. The alternative is to drop it unasked, however much of June it is.
- **Which of the ways to split a difference is meant?** Kitagawa's, which averages the two sides. It
  leaves no third "interaction" part, and swapping the sides only changes the signs.
- **Which part does a group that appears or vanishes belong to?** The mix. Its size changed, and it
  has no rate on one side, so no change within it was seen.
- **What if a group is 3 out of 0 in a comparison?** The comparison is refused. That group moves the
  total but has neither a rate nor a size, so it fits neither part.
- **Which groups count as "every group" for the flag?** Those with a rate on both sides, and there
  has to be at least one. A group or a total that stays exactly level hasn't moved, so then there's
  no flag. So one tiny group that's 0 out of 1 on both sides turns the flag off, and one tiny shared
  group can turn it on when all the others appear or vanish. The alternatives are to ignore level
  groups, and to flag only if both sides have the same groups.

## Rules that must always hold
1. Pooling gives me exactly the sum of my counts, in whatever order I pool them. So does merging
   groups into coarser ones.
2. Zero out of zero stays undefined. It's never passed off as 0%.
3. Taking a subgroup away removes exactly its counts, and never leaves a count below zero.
4. A reweighted rate depends on my groups' rates and on the standard, and not on my groups' sizes.
   It only leaves a group out if I ask it to.
5. The two parts of a difference add up exactly to the whole. Each of my groups is listed once, with
   its own counts, and the groups' parts add up to those two.
6. A change of mix alone is never reported as a change within groups, nor the other way around.
7. I'm told whenever every group moves one way and the total moves the other, and only then.
8. Two fractions are `==` just when they're the same number.
9. No counts crash my program. A call that refuses them gives me a true reason.

## Other rules
- A group that's 0 out of 0 is the same as one that was never counted, and isn't listed.
- Groups are listed in the order that they were first counted. `==` ignores that order.
- An `add` or an `add_all` that fails changes nothing.
- Decimal text rounds halves away from zero unless the caller chooses another rounding, and what
  rounds to zero has no minus sign. Each number is rounded by itself, so printed parts can miss the
  printed whole by one in the last place.
