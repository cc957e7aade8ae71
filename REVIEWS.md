# Reviews

## 2027-01-08, at f09b0aa
I found no wrong answer and no panic, and one bug of speed.

### Bug: adding up a comparison's rows, or dividing each by its total, takes minutes
Input: 20,000 groups with denominators of up to about 100,000, in an optimized build.

```stet
before = Rate<Int>.of(List.filled_by(20_000, g => (g, g % 7, 10 + g * 7919 % 100_000)))
after = Rate<Int>.of(List.filled_by(20_000, g => (g, g % 11, 10 + g * 104_729 % 100_000)))
change = rates.compare_short(before, after, 0)

// The rows' total, as for a subtotal or a check that the table adds up.
var total = Fraction.from_int(0)
for row in change.groups { total = total.add(row.within) }

// Each row's share of within, as for a column of the table.
shares = change.groups.map(row => row.within.div(change.within)?.to_percent(2) else "")
```

The right result is these answers in seconds. They're ordinary things to do with the rows, with the
calls that README.md offers, and Python's exact `fractions` does the same loops in 4 s and 9 s. The
package took 92 s and 147 s, though the comparison itself took under half a second. The total was right.

| Groups | Denominators up to | The comparison | The total | in Python | The shares | in Python |
|-:|-:|-:|-:|-:|-:|-:|
| 1,000 | 1,000,000 | 0.01 s | 0.2 s | 0.04 s | 0.5 s | 0.08 s |
| 5,000 | 1,000,000 | 0.1 s | 14 s | 0.7 s | 31 s | 1.5 s |
| 10,000 | 1,000,000 | 0.3 s | 70 s | 2.3 s | 144 s | 5.6 s |
| 20,000 | 100,000 | 0.4 s | 92 s | 4.0 s | 147 s | 8.7 s |
| 100,000 | 10,000 | 0.7 s | 45 s | 6.1 s | 41 s | 7.7 s |

With 100,000 random groups and denominators of up to a million, one row's share took 0.4 s, which
would be 12 hours for the column. `fraction.sum` gets each total above in under 0.3 s, but README.md
doesn't mention it, nor warn of the loop. I found no such call for the shares.

### For the owner to decide
README.md or NOTES.md allows each of these, but each could hurt a user.
1. **One tiny level group turns the flag off.** README.md's first example is flagged. Add hats, with
   0/1 on both sides, and it isn't. A shop with hundreds of small products will almost always have
   such a group, so it may never see a flag.
2. **A short table can show a reversal and have no flag.** Take the ticket's case 1 with belts at 9/20
   before. Books, shoes and the other row (10/40 to 12/80) all fall, and the total rises by 6 points.
   There's no flag, since hats rose inside the other row. This is the open question in NOTES.md.
3. **The other row's `within` can go against its own counts.** Hats 1/10 and belts 45/90 go to 18/90
   and 6/10, with size 100. The only row falls from 46/100 to 24/100, yet its `within` is +10 points
   and the flag is raised. This is the same open question.
4. **One tiny shared group can raise the flag.** Old 10/1000 and hats 1/1 go to new 300/1000 and hats
   0/1. That's flagged as "every group fell", on the evidence of two orders.
5. **`minus` can leave an impossible remainder.** 9/10 less 0/8 is 9/2, or 450%, with no refusal. That
   suits visits per patient, but for returns out of orders it hides a wrong subgroup.
6. **Large denominators are slow at 100,000 groups.** README.md's times stop at a million. Up to 10^9,
   as with amounts in cents, `compare` took 50 s and `break_down` 67 to 117 s. Up to 10^13, a run of
   both comparisons and three breakdowns hadn't ended after 500 s.

### What I tried
All of it was from scratch projects that got the package by `stet add`.
- 80,000 random calls of `compare`, `compare_short`, `break_down`, `reweighted`, `plus`, `minus` and
  `regroup`, against a model in Python that follows README.md's formulas. They had many ties, zeros,
  repeated rows, groups on one side alone, totals at the largest Int, and sizes at a group's
  denominator and at both ends of an Int. Every amount, order, flag and refusal matched.
- 20,000 `Fraction` expressions of up to 150 terms, rich in powers of two. Their lowest terms, floats
  and decimal text in all seven roundings matched Python's.
- Groups that are optionals, variants, records, lists, tuples, Chars, Durations and odd Texts, which all
  gave the same answers as Ints. Also a rate pooled with itself, and a `section_of` that keeps state.
- 100,000 groups that all tie, don't change, are on one side alone, have keys 2^32 apart or form twin
  sections. None was slower than random groups, and `compare_short` always kept up with `compare`.
- README.md's three examples print what they say. With them, a program that says
  `must only panic explicitly` passes `stet prove`, and so does `stet prove deps`.

## 2027-01-08, a second review, at e77491c
The code is the same as in the review above, so its bug is still open. I looked where it didn't, and
found no wrong answer and one more bug of speed.

### Bug: taking small subgroups out of a large rate takes minutes
Input: a running total of 100,000 groups, from which 100,000 canceled orders are taken as they come
in, in an optimized build.

```stet
var running = Rate<Int>.of(List.filled_by(100_000, g => (g, g % 7, 10 + g % 97)))
for g in 0..100_000 { running = running.minus(Rate<Int>.of([(g, 0, 1)])) }
```

The right result is 299995 out of 5699685 within seconds. Each call changes one group, and adding the
same orders with `add_all` takes 5 ms. The package gave that answer after 314 s. With 10,000 groups
and as many orders it took 2.2 s, and with 20,000 it took 8.8 s. README.md warns of such a loop for
`plus` and offers `add_all`, but has no warning and no other call for `minus`.

Two other ordinary jobs on 100,000 groups are slow in the same way:
- A 30-day window that moves hourly for a year, with 200 orders an hour, took 37 s. Its `add_all`
  calls took 0.16 s of that.
- The overall rate without each group in turn, by `rate.without(g).value()`, took 260 s. By
  `rate.total.minus(rate.counts(g))` it took 27 ms, but README.md doesn't mention that call.

### For the owner to decide
None of these breaks a rule, but each could hurt a user.
1. **One late return refuses a whole comparison.** To README.md's first example, add hats with 0/3 in
   May and 1/0 in June: a May order that came back in June. June has a rate, 16.7%, but the comparison
   is refused, even by `compare_short` where hats are small. A shop with many small products will
   often have one. Leaving the group out changes the totals.
2. **The other row can show 0 and 0 when its groups made the whole difference.** Books stay at
   100/1000, and 100 new products appear with 0/10 each. With size 50, the rate falls by 5 points, all
   of it in the books' `mix`, and the other row has none. README.md says to read mixes together.
3. **A renamed group turns a real change into mix.** Books stay at 40/800, and "shoes" 60/200 becomes
   "shoes v2" 120/200. The rise of 6 points is all `mix`. No field says how much of a comparison comes
   from groups that are on one side alone.
4. **One discontinued product refuses a reweighting.** Add hats with 0/3 to May alone, and README.md's
   `june.reweighted(may.sizes())` is refused. Hats have to be left out of May, and not out of June.
5. **A rate can't be saved as it is.** A record that holds a `Rate` can't be `Json` or `Bytes`, and
   `json.encode(rate.groups)` doesn't compile. A user has to copy out the rows and call `Rate.of`.
6. **Three rough edges for importers.** `fraction.ratio` is public, and panics on a denominator of 0.
   If groups are optionals or private records, an uncaught refusal prints just `CompareError`. And a
   library under `must not panic` couldn't be released with a `pub fn` that only calls `minus` on two
   `Rate<Text>`s, though whole programs that call `plus`, `minus` or `without` could.

### What I tried
All of it was from scratch projects that got the package by `stet add`.
- Eleven tables of 10,000 to 100,000 groups, whose answers had up to 426,000 digits. They had random,
  consecutive, telescoping, Fibonacci, near-power-of-two and long-tailed denominators, halves that
  cancel, twin sections, and one giant group. The total parts of all three comparisons, the other row,
  every cause and a reweighted rate matched README.md's formulas in Python, modulo a 127-bit prime. The
  totals' floats and decimal text and the causes' order matched exactly. No call took over 6 s.
- `to_float` at 57 values around the smallest and largest floats, with ties, which matched Python.
  Also `Int.min_value()` as either term of a fraction, and a million decimal places.
- A JavaScript build, with counts of up to 3 × 10^18 and up to 100,000 groups. It printed the same
  answers as the native one, and took about 15 to 35 times as long on the large tables.
- Refused `plus` calls on a running total, in a variable and in a Map, which lost nothing. Also copies
  kept across edits, and groups that are Fractions, Decimals, Counts, Bools and nested optionals.
  Editing or forging a rate's fields doesn't compile.
- Sorting and printing 100,000 rows, regrouping them, and `==` in reverse order: each under a second.
- `stet release` of the package passes on a fresh clone.
