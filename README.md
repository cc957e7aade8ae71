# rates

Rates that remember their numerators and denominators by group, so they pool correctly and can
separate a real change from a change in mix.

1 return out of 2 orders and 9 out of 98 make 10%, though the two percentages average about 30%. A
`Rate` keeps the counts, and gives its answers as exact fractions.

## Using it
In a Stet project, run `stet add DIR stats/rates`, where DIR is this folder. Then:

```stet
import stats/rates { Rate }

fn main() {
  // Each row is (group, returns, orders).
  may = Rate<Text>.of([("books", 40, 800), ("shoes", 60, 200)])    // 5% and 30%
  june = Rate<Text>.of([("books", 16, 400), ("shoes", 150, 600)])  // 4% and 25%

  change = rates.compare(may, june)
  Console.print(change.difference.to_percent(1))  // 6.6%: the return rate rose,
  Console.print(change.within.to_percent(1))      // -2.6%: though both products did better,
  Console.print(change.mix.to_percent(1))         // 9.2%: since more of the orders were shoes.
  Console.print("{change.is_reversal}")           // true

  Console.print(june.reweighted(may.sizes()).to_percent(1))  // 8.2%: June, with May's mix
  Console.print("{may.plus(june).total}")                    // 266 out of 2000
}
```

A group can be a Text, a number, your own variant, a tuple or any other key of a Map.
[demo/main.stet](demo/main.stet) is a longer example: `stet build demo/main.stet -o tmp/demo`.

| Call | What it does | It fails if |
|-|-|-|
| `Rate<G>.new()` | Makes an empty rate | |
| `Rate<G>.of(rows)`, `rate.add(group, n, d)` | Count n out of d in a group | a count is negative, or a total outgrows an Int |
| `rate.value()` | Gives the overall rate, or none if its denominator is 0 | |
| `rate.total`, `rate.counts(group)`, `rate.groups` | Give `Counts`, with `numerator`, `denominator` and `value()` | |
| `a.plus(b)`, `rates.pool(list)` | Pool counts, group by group | a total outgrows an Int |
| `rate.minus(subgroup)` | Takes a subgroup's counts away | a count would go below 0 |
| `rate.without(group)`, `rate.filter(keep)` | Leave whole groups out | |
| `rate.regroup(coarser)` | Merges groups, such as (region, product) into region | |
| `rate.sizes()` | Gives a Map of the denominators, to use as a standard | |
| `rate.reweighted(standard)` | Gives the rate that groups of the standard's sizes would have | the standard omits a group (a size of 0 leaves one out), needs an undefined rate, has a negative size or adds up to 0 |
| `rates.compare(before, after)` | Splits `after - before` | either rate is undefined, or a group has counts like 3 out of 0 |

A `Fraction` has `to_percent(places)`, `to_fixed(places)` and `to_float()`, which are the only calls
that round. It also has `add`, `sub`, `mul`, `div`, `neg`, `sign`, `compare` and `==`.

## Reading a comparison
`difference` is exactly `within + mix`, and `groups` has each group's own two parts. The split is
Kitagawa's, in which a group's share is its denominator over the total one:

- `within` adds up each group's change in rate, times the mean of its two shares.
- `mix` adds up each group's change in share, times the mean of its two rates. A group that appears
  or vanishes counts wholly here. One share can only grow if another shrinks, so read the groups'
  mix parts together.

`is_reversal` flags Simpson's paradox: the total rose though every group fell, or the other way
around. It goes by the groups that have a rate on both sides, and is false if there are none, or if
one of them stayed exactly level.

## What's proved
- A rate holds exactly the counts that it was given, and its total is the sum of its groups.
- Pooling adds the counts exactly, with the same result in any order. It fails only if a total
  outgrows an Int.
- A rate is undefined exactly when its denominator is 0. Reweighting fails in just the cases above.
- `minus` takes exactly the subgroup's counts away, and fails just when one would go below 0.
  `without` leaves the other groups as they were.
- In any comparison, `difference` is the true difference, and `within` and `mix` add up to it.
- `within` is 0 if no group's rate changed, and `mix` is 0 if no group's share did.
- `is_reversal` is true for every reversal, and for nothing else.

The proofs are checked with Int or Text groups, and cover the calls that return. That a fraction is
reduced by a true divisor is checked on every call.

These are only tested, by examples and against a plain model: the value of a reweighted rate, that
the two parts follow Kitagawa's formulas, a comparison's `groups`, which comparisons are refused,
`filter` with a test of your own, `regroup`, that fractions are in lowest terms (which `==` relies
on), their `compare`, and their text and floats.

## Speed
Counting and pooling take constant time for each group. Exact sums get longer with each group, so
comparing and reweighting take more than linear time. In [bench/main.stet](bench/main.stet), with
denominators of up to a million, comparing took 8 ms for 1,000 groups, 3 s for 100,000 and 55 s for
a million. With denominators of up to 1,000, a million groups took 2 s.
