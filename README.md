# rates

Rates that remember their numerators and denominators by group, so they pool correctly and can
separate a real change from a change in mix.

1 return out of 2 orders and 9 out of 98 make 10%, though the two percentages average about 30%. A
`Rate` keeps the counts, and gives its answers as exact fractions.

## Using it
In a Stet project, run `stet add DIR stats/rates`, where DIR is this folder. Then:

```stet
import stats/rates { Rate }

fn main() {
  // Each row is (group, returns, orders).
  may = Rate<Text>.of([("books", 40, 800), ("shoes", 60, 200)])    // 5% and 30%
  june = Rate<Text>.of([("books", 16, 400), ("shoes", 150, 600)])  // 4% and 25%

  change = rates.compare(may, june)
  Console.print(change.difference.to_percent(1))  // 6.6%: the return rate rose,
  Console.print(change.within.to_percent(1))      // -2.6%: though both products did better,
  Console.print(change.mix.to_percent(1))         // 9.2%: since more of the orders were shoes.
  Console.print("{change.is_reversal}")           // true

  Console.print(june.reweighted(may.sizes()).to_percent(1))  // 8.2%: June, with May's mix
  Console.print("{may.plus(june).total}")                    // 266 out of 2000
}
```

A group can be a Text, a number, your own variant, a tuple or any other key of a Map.
[demo/main.stet](demo/main.stet) is a longer example: `stet build demo/main.stet -o tmp/demo`.

| Call | What it does | It fails if |
|-|-|-|
| `Rate<G>.new()` | Makes an empty rate | |
| `Rate<G>.of(rows)`, `rate.add(group, n, d)` | Count n out of d in a group | a count is negative, or a total outgrows an Int |
| `rate.value()` | Gives the overall rate, or none if its denominator is 0 | |
| `rate.total`, `rate.counts(group)`, `rate.groups` | Give `Counts`, with `numerator`, `denominator` and `value()` | |
| `a.plus(b)`, `rates.pool(list)` | Pool counts, group by group | a total outgrows an Int |
| `running.add_all(batch)` | Pools a rate into a running total, in place | a total outgrows an Int |
| `rate.minus(subgroup)` | Takes a subgroup's counts away | a count would go below 0 |
| `rate.without(group)`, `rate.filter(keep)` | Leave whole groups out | |
| `rate.regroup(coarser)` | Merges groups, such as (region, product) into region | |
| `rate.sizes()` | Gives a Map of the denominators that aren't 0, to use as a standard | |
| `rate.reweighted(standard)` | Gives the rate that groups of the standard's sizes would have | the standard omits a group (a size of 0 leaves one out), needs an undefined rate, has a negative size or adds up to 0 |
| `rates.compare(before, after)` | Splits `after - before` | either rate is undefined, or a group has counts like 3 out of 0 |

A `Fraction` has `to_percent(places)`, `to_fixed(places)` and `to_float()`, which are the only calls
that round. It also has `add`, `sub`, `mul`, `div`, `neg`, `sign`, `compare` and `==`.

## Reading a comparison
`difference` is exactly `within + mix`, and `groups` has each group's own two parts. The split is
Kitagawa's, in which a group's share is its denominator over the total one:

- `within` adds up each group's change in rate, times the mean of its two shares.
- `mix` adds up each group's change in share, times the mean of its two rates. A group that appears
  or vanishes counts wholly here. One share can only grow if another shrinks, so read the groups'
  mix parts together.

`is_reversal` flags Simpson's paradox: the total rose though every group fell, or the other way
around. It goes by the groups that have a rate on both sides, and is false if there are none, or if
one of them stayed exactly level.

## What's proved
**Counting**
- A rate holds exactly the counts that it was given, and its total is the sum of its groups. It's
  undefined exactly when its denominator is 0.
- Pooling adds the counts exactly, and the results of pooling in any two orders are `==`.
- `regroup` keeps the total, and gives each coarser group the sum of its groups' counts.
- `minus` takes exactly the subgroup's counts away. `filter` and `without` drop just the groups that
  you ask them to, and leave the others' counts as they were.

**Reweighting**
- A reweighted rate is exactly the mean of the groups' rates, weighted by the standard. It lies
  between the lowest and the highest of the rates that the standard includes.
- Two rates whose groups have the same rates are `==` once they're reweighted to one standard,
  whatever their own sizes. †
- A standard that comes straight from `sizes()` never leaves out one of the rate's groups. If it has
  no size for one, the call fails.

**Comparing**
- `difference` is the true difference, and `within` and `mix` add up to it.
- `groups` has each group of either side once, with its own counts and Kitagawa's two parts. Those
  parts add up to `within` and to `mix`.
- `within` is only positive if some group's rate rose, and only negative if one fell. `mix` is 0 if
  no group's share changed.
- `is_reversal` is true for every reversal as it's defined above, and for nothing else. When it's
  true, the total did move, and `within` doesn't go the same way.

**Fractions**
- Their arithmetic and their `compare` are exact.
- They're in lowest terms, so two are `==` just when they're the same number, and
  `within.add(mix) == difference` is always true. †
- A fraction prints as its own numerator and denominator. The text from `to_fixed` and `to_percent`
  reads back as its exact value, rounded once, in the way and to the places that you asked for.

**Failures**
- Each call fails in just the cases in the table above. The reason that it gives is true, and a group
  that it names is at fault.
- No counts or standard can make a call in that table panic, nor one of the methods of `Fraction`
  that are listed below it. †

### Where the proofs stop
- † These hold if the `gcd` of Stet's `big` package is right. That's only tested, here against
  Euclid's algorithm. Each of its answers is also checked at run time to be a common divisor, so a
  wrong one could cause a panic or leave a fraction unreduced, but couldn't change its value.
- They don't cover running out of memory, stack or time. A sum of n groups recurses log2(n) deep.
  Nothing limits `places`, so limit one that comes from outside.
- Each is checked with Int or Text groups. Those of `filter` and `regroup` are for a closure that
  looks its answer up in any table, and not for one that panics or has effects.
- To have a claim about counts proved for your own types, state it on a function of yours that makes
  the call. The claims marked †, and those about a weighted mean, a group's parts or decimal text,
  use terms that are private to this package, so you can't restate them.
- A program that says `must not panic` can't make calls that reduce a fraction, such as `compare` and
  `reweighted`, because of the check on `gcd`. One that says `must only panic explicitly` can.

These are only tested, by examples or against a plain model: the order in which groups are listed,
that swapping a comparison's sides only changes the signs of its parts, a fraction's float, that its
decimal text has no extra zeros in front, that pooling takes linear time, and the wording of errors.
[tests/model.tests](tests/model.tests) also checks the answers independently of the claims, with up
to 40 groups and with counts up to the largest Int.

## Speed
Counting and pooling take constant time for each group. Keep a running total with `add_all`, since
`total = total.plus(batch)` may copy the whole total for each batch.

Exact sums get longer with each group, so comparing and reweighting take more than linear time. In
[bench/main.stet](bench/main.stet), with denominators of up to a million, comparing took 8 ms for
1,000 groups, 3 s for 100,000 and 55 s for a million. With denominators of up to 1,000, a million
groups took 2 s.
