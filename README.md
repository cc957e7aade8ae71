# rates

This Stet package holds a rate, such as returns out of orders, as whole-number counts for each of
your groups. Its main job is to explain why a rate changed: how much came from changes within the
groups, and how much from a change in their sizes.

Keeping the counts also lets rates pool correctly. 1 return out of 2 orders and 9 out of 98 make 10%,
though the two percentages average about 30%. Every answer is an exact fraction, and most of the
package's rules are [proved](#whats-proved).

## Comparing two rates
In a Stet project, run `stet add DIR stats/rates`, where DIR is this folder. Then this program prints
what its comments say:

```stet
import stats/rates { Rate }

fn main() {
  // Each row is (group, returns, orders).
  may = Rate<Text>.of([("books", 40, 800), ("shoes", 60, 200)])    // 5% and 30%
  june = Rate<Text>.of([("books", 16, 400), ("shoes", 150, 600)])  // 4% and 25%

  change = rates.compare(may, june)
  Console.print(change.difference.to_percent(1))  // 6.6%: the return rate rose,
  Console.print(change.within.to_percent(1))      // -2.6%: though both products did better,
  Console.print(change.mix.to_percent(1))         // 9.2%: since more of the orders were shoes.
  Console.print("{change.is_reversal}")           // true

  Console.print(june.reweighted(may.sizes()).to_percent(1))  // 8.2%: June, with May's mix
  Console.print("{may.plus(june).total}")                    // 266 out of 2000
}
```

A group can be a Text, a number, your own variant, a tuple or any other key of a Map.
[demo/main.stet](demo/main.stet) is a longer example, which `stet run demo/main.stet` runs.

A comparison has the two rates `before` and `after`, and their `difference`, which is exactly
`within + mix`. Its `groups` has a row for each group, with that group's counts and its own two parts.
The split is Kitagawa's, in which a group's share is its denominator over the total one:

- `within` adds up each group's change in rate, times the mean of its two shares.
- `mix` adds up each group's change in share, times the mean of its two rates. A group that appears
  or vanishes counts wholly here. One share can only grow if another shrinks, so read the groups'
  mix parts together.

`is_reversal` flags Simpson's paradox: the total rose though every group fell, or the other way
around. It goes by the groups that have a rate on both sides, and is false if there are none, or if
one of them stayed exactly level.

### Late returns and renamed groups
If an order comes back in a month when its group had no orders, the group has counts like 1 out of 0,
and the comparison is refused. If a group is renamed, it seems to vanish while another appears, so a
real change is reported as mix. For either, merge groups with `regroup`, which keeps the totals.

```stet
import stats/rates { Rate }

fn into_shoes(rate: Rate<Text>, merged: Text) -> Rate<Text> {
  rate.regroup(group => if group == merged { "shoes" } else { group })
}

fn show(before: Rate<Text>, after: Rate<Text>) {
  change = rates.compare(before, after) catch reason {
    Console.print("{reason}")
    return
  }

  Console.print("within {change.within.to_percent(1)}, mix {change.mix.to_percent(1)}")
}

fn main() {
  // A hat that was ordered in May came back in June.
  may = Rate<Text>.of([("books", 40, 800), ("shoes", 60, 197), ("hats", 0, 3)])
  june = Rate<Text>.of([("books", 16, 400), ("shoes", 149, 600), ("hats", 1, 0)])
  show(may, june)  // hats has a numerator, but its denominator is 0

  // Merge its group on both sides.
  show(into_shoes(may, "hats"), into_shoes(june, "hats"))  // within -2.6%, mix 9.2%

  // Shoes were renamed to sneakers.
  july = Rate<Text>.of([("books", 40, 800), ("shoes", 60, 200)])
  august = Rate<Text>.of([("books", 40, 800), ("sneakers", 120, 200)])
  show(july, august)                          // within 0.0%, mix 6.0%
  show(july, into_shoes(august, "sneakers"))  // within 6.0%, mix 0.0%
}
```

## The calls
| Call | What it does | It fails if |
|-|-|-|
| `Rate<G>.new()` | Makes an empty rate | |
| `Rate<G>.of(rows)`, `rate.add(group, n, d)` | Count n out of d in a group | a count is negative, or a total outgrows an Int |
| `rate.value()` | Gives the overall rate, or none if its denominator is 0 | |
| `rate.total`, `rate.counts(group)`, `rate.groups` | Give `Counts`, with `numerator`, `denominator` and `value()` | |
| `a.plus(b)`, `rates.pool(list)` | Pool counts, group by group | a total outgrows an Int |
| `running.add_all(batch)` | Pools a rate into a running total, in place | a total outgrows an Int |
| `rate.minus(subgroup)` | Takes a subgroup's counts away | a count would go below 0 |
| `running.take_away(subgroup)` | Takes them out of a running total, in place | a count would go below 0 |
| `rate.without(group)`, `rate.filter(keep)` | Leave whole groups out | |
| `rate.regroup(coarser)` | Merges groups, such as (region, product) into region | |
| `rate.sizes()` | Gives a Map of the denominators that aren't 0, to use as a standard | |
| `rate.reweighted(standard)` | Gives the rate that groups of the standard's sizes would have | the standard omits a group (a size of 0 leaves one out), needs an undefined rate, has a negative size or adds up to 0 |
| `rates.compare(before, after)` | Splits `after - before` | either rate is undefined, or a group has counts like 3 out of 0 |
| `rates.compare_short(before, after, size)` | Does the same, with one row for the small groups | `compare` would, and for the same reason |
| `rates.break_down(before, after, section_of)` | Splits it further, by section | `compare` would, and for the same reason |

Rates and parts are `Fraction`s. A `Fraction` has `to_percent(places)`, `to_fixed(places)` and
`to_float()`, which are the only calls that round. It also has `add`, `sub`, `mul`, `div`, `neg`,
`sign`, `compare` and `==`. To make one, call `Fraction.from_int(n)` or `Fraction.of(n, d)`.

After `import stats/rates/fraction`, `fraction.ratio(n, d)` makes one from big Integers, and
`fraction.sum(list)` adds up a list of them, such as `change.groups.map(row => row.within)`. `of`,
`ratio` and `div` give none for a division by 0.

## Keeping a running total
`add_all` and `take_away` change a rate in place. A call that's refused changes nothing.

```stet
import stats/rates { Rate }

fn main() {
  var running = Rate<Text>.of([("books", 40, 800), ("shoes", 60, 200)])
  running.add_all(Rate<Text>.of([("hats", 1, 20)]))
  running.take_away(Rate<Text>.of([("shoes", 0, 1)]))  // An order was canceled.
  Console.print("{running.total}")                     // 101 out of 1019

  // The overall rate without each group in turn: books 27.9%, shoes 5.0%, hats 10.0%
  for group, counts in running.groups {
    rest = running.total.minus(counts)?.value()
    Console.print("{group} {rest?.to_percent(1) else "undefined"}")
  }
}
```

## Showing small groups as one row
`compare_short` combines the groups whose denominators are below a size on both sides. A side that
never counted a group has 0, so a size of 0 or less combines nothing.

```stet
import stats/rates { Rate }

fn main() {
  may = Rate<Text>.of([("books", 40, 800), ("hats", 1, 20), ("shoes", 48, 160), ("belts", 3, 20)])
  june = Rate<Text>.of([("books", 16, 400), ("hats", 4, 40), ("shoes", 130, 520), ("belts", 8, 40)])

  change = rates.compare_short(may, june, 50)
  for row in change.groups {  // books -0.6% -1.8%, and then shoes -1.7% 9.9%
    Console.print("{row.group} {row.within.to_percent(1)} {row.mix.to_percent(1)}")
  }

  if change.other is some(row) {  // hats, belts 0.3% 0.5%
    Console.print("{row.groups.join(", ")} {row.within.to_percent(1)} {row.mix.to_percent(1)}")
  }
}
```

`groups` has the plain comparison's rows for the groups that aren't small. `other` is none if no group
is small. Otherwise it has the small `groups`, their pooled counts `before` and `after`, and the sums
of their `within` and their `mix`. Both lists are in the plain comparison's order.

The size only changes the rows. `before`, `after`, `difference`, `within`, `mix` and `is_reversal`
are the plain comparison's, and still go by each small group. So if orders only move from one small
group to another, the other row's pooled rate may change, but its `within` is 0.

## Breaking a comparison down by section
With groups such as (region, product), `mix` doesn't say whether orders moved between regions, or
between products inside a region. `break_down` does. Like `regroup`, it takes a function that gives
each group its section.

```stet
import stats/rates { Rate }

fn main() {
  may = Rate<(Text, Text)>.of([
    (("north", "books"), 30, 600),
    (("north", "shoes"), 60, 200),
    (("south", "books"), 10, 100),
    (("south", "shoes"), 40, 100),
  ])
  june = Rate<(Text, Text)>.of([
    (("north", "books"), 8, 200),
    (("north", "shoes"), 50, 200),
    (("south", "books"), 12, 150),
    (("south", "shoes"), 162, 450),
  ])

  change = rates.break_down(may, june, ((region, _)) => region)
  Console.print(change.difference.to_percent(2))  // 9.20%: the return rate rose,
  Console.print(change.within.to_percent(2))      // -2.75%: though every group did better,
  Console.print(change.inside.to_percent(2))      // 6.35%: since each region moved toward shoes,
  Console.print(change.between.to_percent(2))     // 5.60%: and orders moved south.

  // south between 3.41%, north shoes inside 2.19%, north between 2.19%
  for cause in change.causes.first_items(3) {
    name = if cause.group is some((region, product)) { "{region} {product}" } else { cause.section }
    Console.print("{name} {cause.kind} {cause.amount.to_percent(2)}")
  }
}
```

`difference` is `after - before`, and is exactly `within + inside + between`. `within` is the plain
comparison's, and the other two add up to its `mix`. A section's share is its denominator over the
total one, and a group's local share is its denominator over its section's. A rate or a local share
that's undefined on one side takes the other side's value.

- A group's `inside` is its section's mean share × the change in its local share × (its mean rate −
  its section's mean rate). So it's positive if a group with a high rate for its section gained
  ground there, or one with a low rate lost ground.
- A section's `between` is the change in its share × (its typical rate − the mean overall rate). Its
  typical rate adds up its groups' mean rates, each times its mean local share. A section that
  appears or vanishes counts wholly here.

| Field | What it has |
|-|-|
| `sections` | Each `section`, with its pooled counts `before` and `after`, its three parts, its `is_reversal` and its `groups`. They go by their first groups |
| a section's `groups` | Each `group`, with the plain comparison's order, counts and `within`, and its own `inside` |
| `causes` | Each group's `within` and `inside` and each section's `between`, unless it's 0. A cause has a `kind`, a `section`, a `group` (none for a between) and an `amount` |
| `is_reversal` | The plain comparison's flag |
| `is_merged_reversal` | The flag for the two rates merged into sections |
| a section's `is_reversal` | The flag for its own groups compared alone. It's false if the section appears or vanishes |

The largest cause comes first, whatever its sign. Ties go section by section, its between first, then
group by group, within before inside. Every amount is a change in the overall rate, so a section's
three parts don't add up to the change in its own rate.

## What's proved
A † marks a rule that also needs Stet's `big` package to find greatest common divisors correctly.
[Limits](#limits) says more about that, and where else the proofs stop.

**Counting**
- A rate holds exactly the counts that it was given, and its total is the sum of its groups. It's
  undefined exactly when its denominator is 0.
- Pooling adds the counts exactly, and the results of pooling in any two orders are `==`.
- `regroup` keeps the total, and gives each coarser group the sum of its groups' counts.
- `minus` and `take_away` take exactly the subgroup's counts away, and leave no count below 0. A
  `take_away` that's refused changes nothing.
- `filter` and `without` drop just the groups that you ask them to, and leave the others' counts as
  they were.

**Reweighting**
- A reweighted rate is exactly the mean of the groups' rates, weighted by the standard. It lies
  between the lowest and the highest of the rates that the standard includes.
- Two rates whose groups have the same rates are `==` once they're reweighted to one standard,
  whatever their own sizes. †
- A standard that comes straight from `sizes()` never leaves out one of the rate's groups. If it has
  no size for one, the call fails.

**Every kind of comparison**
- `difference` is the true difference, and the parts add up to it. The rows, or the sections, add up
  to each part.
- Whatever size or sections you choose, the two rates, `within`, the mix and the flag are the plain
  comparison's.
- Checking with `==` gives true, whether you check a plain comparison's `within.add(mix)` against its
  `difference`, or another kind's `within` and mix against the plain one's. †
- The flag follows [its rule](#comparing-two-rates). When it's raised, `within` doesn't go the total's
  way.
- `within` is only positive if some group's rate rose, and only negative if one fell. The mix is 0 if
  no group's share changed.

**A plain comparison**
- `groups` has each group of either side once, with its own counts and Kitagawa's two parts.

**A short comparison**
- Each group is in exactly one row, and the rows' counts add up to the totals on both sides.
- `groups` and `other` hold just what's [described above](#showing-small-groups-as-one-row).
- The other row has no `within` if none of its groups' rates changed, and no `mix` if none of their
  shares did.

**A breakdown**
- Each section is listed once, with its pooled counts and just its own groups, which add up to its
  `within` and `inside`. They have the plain comparison's order, counts and `within`.
- Each `inside` and `between` follows its formula above. A section whose share didn't change has no
  `between`, and a group whose local share didn't change has no `inside`.
- Swapping the sides only changes the sign of those two formulas.
- The merged flag and each section's flag follow the same rule as the plain one.
- `causes` has each part that isn't 0 once, with its own kind, section and group. They add up to the
  difference.

**Fractions**
- Their arithmetic, `fraction.sum` and `compare` are exact.
- They're in lowest terms, so two are `==` just when they're the same number. †
- A fraction prints as its own numerator and denominator. The text from `to_fixed` and `to_percent`
  reads back as its exact value, rounded once, in the way and to the places that you asked for.

**Failures**
- Each call fails in just the cases that [the table of calls](#the-calls) gives. Its reason is true,
  and a group that it names is at fault.
- No counts or standard can cause a panic in those calls, or in the calls on fractions that are
  listed below that table. †

## What's only tested
These are checked by examples, or against a plain model:
- A rate's groups, the plain comparison's rows, sections and causes are each listed in the right order.
- Swapping the sides of a whole comparison or breakdown only changes the signs of its parts.
- `to_float` gives the nearest float, and decimal text has no extra zeros in front.
- If several groups are at fault, a refusal names the first, and each error has the right wording.
- `total.minus(counts)` is the total that `without` gives.
- Pooling, `take_away` and arithmetic with a short fraction take linear time.
- `big`'s `gcd` agrees with Euclid's algorithm.

The model in [tests/model.tests](tests/model.tests) also checks the answers independently of the
claims, with up to 40 groups and with counts up to the largest Int.

## Limits
- Each answer of `gcd` is checked at run time to be a common divisor. So a wrong one could cause a
  panic or leave a fraction unreduced, but couldn't change its value.
- The proofs don't cover running out of memory, stack or time. A sum of n groups recurses log2(n)
  deep. Nothing limits `places`, so limit one that comes from outside.
- Each rule is proved for Int or Text groups. Other groups, such as the tuples in the example above,
  run the same code, but aren't proved.
- The rules of `filter`, `regroup` and `break_down` are proved for a function whose answer depends on
  the group alone, and not for one that panics or has effects.
- To prove a rule about counts for your own type of group, put a claim on a function of yours that
  makes the call. You can't do that for the rules marked †, or for those about a weighted mean, a row's
  or a breakdown's parts or decimal text, since their terms are private to this package.
- Because of the check on `gcd`, a program that says `must not panic` can't call anything that reduces
  a fraction. That includes `value`, `reweighted`, `compare`, `compare_short`, `break_down`,
  `fraction.sum` and a fraction's `add`, `sub`, `mul` and `div`. One that says
  `must only panic explicitly` can.
- A library that says `must not panic` can count, pool and take subgroups away, with any type of
  group. [slow/strict_library.sh](slow/strict_library.sh) tests that with five types. It may be
  rejected for calling `filter`, `without` or `regroup`, even with Text groups, since Stet doesn't
  always give a library the proof that their sums fit.

## Speed
### Counting
`total`, `counts`, `value`, `add` and the `minus` of two `Counts` take constant time. `add_all` and
`take_away` take constant time for each group of the batch. But if `take_away` leaves some group at 0
out of 0, it makes one pass over all the groups to drop it.

`minus`, `without`, `filter`, `regroup` and `sizes` always go through the whole rate, as reweighting
and comparing do, and `plus` may copy it. So keep them out of a loop over a large rate's batches or
groups.

On a running total of 100,000 groups, 100,000 calls of `take_away` for one order each took 10 ms.
Getting the overall rate without each group in turn, [as above](#keeping-a-running-total), took 20 ms.
Moving a 30-day window through a year, with 200 orders an hour, took 0.3 s.

### Comparing
**Comparing and breaking down are slow if there are many groups with large denominators,** such as
amounts in cents. These times are from [bench/main.stet](bench/main.stet), which draws denominators
at random. The last four columns are for `break_down`. A slower or busy machine can take twice as
long. The runs with 100,000 groups used about 200 MB.

| Groups | Denominators up to | `compare` | 2 sections | 1,000 sections | 2 groups in each section | 1 group in each |
|-:|-:|-:|-:|-:|-:|-:|
| 1,000 | 1,000,000 | 5 ms | 10 ms | 8 ms | 12 ms | 8 ms |
| 10,000 | 1,000,000,000 | 0.2 s | 0.4 s | 0.4 s | 0.5 s | 0.2 s |
| 100,000 | 1,000 | 0.2 s | 0.8 s | 0.7 s | 0.8 s | 0.7 s |
| 100,000 | 1,000,000 | 1.3 s | 2.4 s | 2.3 s | 3.5 s | 1.9 s |
| 100,000 | 1,000,000,000 | 7 s | 11 s | 11 s | 19 s | 8 s |
| 1,000,000 | 1,000 | 2.4 s | 9 s | 7 s | 9 s | 8 s |

What makes the times grow is the length of the exact totals. A total's denominator is a common
multiple of the groups' denominators, so it gets longer with each one that brings a new factor. On
100,000 groups, the denominator of `within` had about 450 digits with denominators of up to 1,000,
160,000 with up to a million, and 740,000 with up to a billion. Keeping such a total in lowest terms
takes a time that's nearly the square of its length. So with denominators of up to a billion,
comparing 200,000 groups took 22 s. With up to a million, a million groups took 19 s.

A short comparison takes about as long as the plain one, however many groups are small. Reweighting
grows in the same way, and takes about a third as long.

### Working with the rows
A row's parts are short fractions, and a total such as `within` is a long one. `add`, `sub`, `mul`
and `div` take time in proportion to the longer fraction, so long as the other is short. With 20,000
groups and denominators of up to 100,000, dividing each row's `within` by the whole took about 1 s.
Adding them up in a loop took 0.7 s, and **`fraction.sum` took 40 ms,** so use that for a subtotal.

Arithmetic or `compare` on two long fractions is much slower, and each of those shares is long. So
add up or rank the rows by their own parts, and divide last.
