# Notes

## Open questions
None.

## Rules that must always hold
1. Pooling gives me exactly the sum of my counts, in whatever order I pool them. So does merging
   groups into coarser ones.
2. Zero out of zero stays undefined. It's never passed off as 0%.
3. However I take a subgroup away, exactly its counts go, and no count goes below zero. If it's
   refused, nothing changes.
4. A reweighted rate depends on my groups' rates and on the standard, and not on my groups' sizes.
   It only leaves a group out if I ask it to.
5. Every kind of comparison adds up exactly, at every level. Its parts add up to the difference, and
   so do its causes. Its rows or its sections add up to each part, and groups to their section.
6. Each of my groups is in exactly one row, with its own counts unless that's the other row. So the
   rows' counts add up to my totals on both sides.
7. Whatever size or sections I choose, I get the plain comparison's rates, within, mix, flag and
   refusals. In a breakdown, the mix is inside plus between.
8. One kind of change is never reported as another. There's no within unless a rate changed, no mix
   or between unless a share did, and no inside unless a local share did.
9. I'm told whenever every group moves one way and the total moves the other, and only then.
10. Swapping the sides only changes the sign of each part.
11. Arithmetic on fractions is exact and in lowest terms, so two are `==` just when they're the same
    number.
12. No counts crash my program, through any call that I can import. A call that refuses them gives me
    a true reason.

## Other rules
- A numerator may exceed its denominator, also after a subgroup is taken away: 9 out of 10, less 0
  out of 8, is 9 out of 2. What's left may even be 3 out of 0, which has no value.
- A group that's 0 out of 0 is the same as one that was never counted, and isn't listed.
- Groups are listed in the order that they were first counted. `==` ignores that order. A group that's
  emptied and then counted again goes to the end. A comparison lists the first rate's groups, and
  then those that only the second has.
- An `add` that fails changes nothing.
- If several groups are at fault, a refusal names the first. Taking away goes by the subgroup's order,
  and comparing by the order of its rows. Reweighting looks for a group that the standard omits, and
  only then goes through the standard, in its order.
- Reweighting June to May's sizes is refused if May had no orders in one of June's groups, even if
  it had returns there. To leave the group out, use `without` or give it a size of 0.
- One shared group can raise a flag, though all the others appear or vanish.
- The function that gives a group its section is called once for each group.
- A breakdown has to be usable on 100,000 groups, in few sections or many.
- Decimal text rounds halves away from zero unless the caller chooses another rounding, and what
  rounds to zero has no minus sign.
- Each number is rounded by itself, so printed parts can miss the printed whole, and a longer list
  can miss by more. Six parts of one 600th each print as 0.2%, and their sum prints as 1.0%.
