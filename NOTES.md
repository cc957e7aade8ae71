# Notes

## Open questions
None.

## Rules that must always hold
1. Pooling gives me exactly the sum of my counts, in whatever order I pool them. So does merging
   groups into coarser ones.
2. Zero out of zero stays undefined. It's never passed off as 0%.
3. However I take a subgroup away, exactly its counts go, and no count goes below zero. If it's
   refused, nothing changes.
4. A reweighted rate depends on my groups' rates and on the standard, and not on my groups' sizes.
   It only leaves a group out if I ask it to.
5. The two parts of a difference add up exactly to the whole. Each of my groups is listed once, with
   its own counts unless it's in an other row, and the groups' parts add up to those two.
6. A change of mix alone is never reported as a change within groups, nor the other way around.
7. I'm told whenever every group moves one way and the total moves the other, and only then.
8. Arithmetic on fractions is exact and in lowest terms, so two are `==` just when they're the same
   number.
9. No counts crash my program, through any call that I can import. A call that refuses them gives me
   a true reason.
10. A breakdown's three parts add up exactly to the difference, and so do its causes. Groups add up
    to their section, and sections to the totals. However I choose sections, within is the plain
    comparison's, and inside plus between is its mix.
11. One kind of mix is never reported as the other. A section whose share didn't change has no
    between, and a group whose local share didn't change has no inside.
12. Swapping the sides only changes the sign of each part.
13. In a short comparison, each of my groups is in exactly one row, so the rows' counts add up to my
    totals on both sides. The rows' parts, with the other row's, add up exactly to within and to mix.

## Other rules
- A numerator may exceed its denominator, also after a subgroup is taken away: 9 out of 10, less 0
  out of 8, is 9 out of 2. Like 0 out of 0, 3 out of 0 has no value.
- "Reduced by a subgroup" means subtracting its counts, group by group. A refusal names the
  subgroup's first group that has too much.
- Reweighting June to May's sizes is refused if May had no orders in one of June's groups, even if
  it had returns there. To leave the group out, use `without` or give it a size of 0.
- A difference is split in Kitagawa's way, and a group that appears or vanishes belongs to the mix.
- A comparison is refused if a group is like 3 out of 0.
- A flag goes by the groups that have a rate on both sides, and there has to be at least one. A
  level group or a level total turns it off, however small the group. One shared group can raise
  it, though all the others appear or vanish.
- `big`'s greatest common divisor is trusted, with a check at run time and a warning in README.md.
- A group that's 0 out of 0 is the same as one that was never counted, and isn't listed.
- Groups are listed in the order that they were first counted. `==` ignores that order. A group that's
  emptied and then counted again goes to the end.
- An `add` or an `add_all` that fails changes nothing.
- Decimal text rounds halves away from zero unless the caller chooses another rounding, and what
  rounds to zero has no minus sign. Each number is rounded by itself, so printed parts can miss the
  printed whole by one in the last place.

A breakdown by section:
- A section's share is its denominator over the total one, and a group's local share is its
  denominator over its section's. A rate or a local share that's undefined on one side takes the
  other side's value.
- A group's inside is its section's mean share × the change in its local share × (its mean rate −
  its section's mean rate). A section's rate is that of its pooled counts.
- A section's between is the change in its share × (its typical rate − the mean overall rate). Its
  typical rate adds up each of its groups' mean rate × mean local share.
- Each section is listed once. Groups keep the plain comparison's order, and sections go by their
  first group.
- The causes are every within, inside and between that isn't exactly 0, the largest first, whatever
  its sign. Ties go section by section, its between first, then group by group, within before inside.
- There's a flag for the plain comparison, one for the rates merged into sections, and one for each
  section's own groups. A section that appears or vanishes isn't flagged.
- The function that gives a group its section is called once for each group.
- It's refused just when the plain comparison is, for the same reason.
- It has to be usable on 100,000 groups, in few sections or many.

A short comparison:
- A group is small if its denominator is below the size on both sides. A side that never counted it
  has 0, and a size of 0 or less makes no group small.
- The groups that aren't small keep the plain comparison's rows, in its order.
- There's an other row just when some group is small. It isn't a group. It names the small groups in
  the plain comparison's order, pools their counts, and adds up their withins and their mixes. It
  isn't split afresh, which would report a move between two small groups as a change within groups.
- The flag and the refusals go by the groups, and not by the rows.
- The size never changes the rates, the difference, within, mix, the flag or a refusal. They're the
  plain comparison's, so a small group like 3 out of 0 is still refused by name.
- On 100,000 groups it has to take about as long as the plain comparison.
