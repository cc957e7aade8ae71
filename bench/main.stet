// Times each operation on two random rates. The arguments are the number of groups, and the largest
// denominator that a group may have.
import random
import rates { Rate }

fn random_rate(seed: u64, groups: Int, largest: Int) -> Rate<Int> {
  var rng = random.new(seed), rate = Rate<Int>.new()
  for group in 0..groups {
    denominator = 1 + rng.below(largest)
    rate.add(group, rng.below(denominator), denominator)
  }

  rate
}

fn timed<E>(name: Str, work: fn() -> Text fails E) fails E {
  start = Clock.monotonic()
  answer = work()
  Console.print("{name}: {answer}, in {Clock.monotonic() - start}")
}

type SectionCount = Int where it >= 1

fn time_breakdown(before: Rate<Int>, after: Rate<Int>, sections: SectionCount) {
  timed("break_down into {sections}", () => {
    rates.break_down(before, after, group => group % sections).within.to_fixed(9)
  })
}

fn main() -> u8 {
  [groups, largest] = Env.args().filter_map(arg => arg.to_int()) else {
    Log.line("usage: bench GROUPS LARGEST_DENOMINATOR")
    return 2
  }

  before = random_rate(1, groups, largest)
  after = random_rate(2, groups, largest)
  timed("plus, then minus", () => "{before.plus(after).minus(before).total}")
  timed("reweighted", () => after.reweighted(before.sizes()).to_fixed(9))
  timed("compare", () => rates.compare(before, after).within.to_fixed(9))
  for size in [50, largest / 2, largest - largest / 100, Int.max_value()] {
    timed(
      "compare_short below {size}",
      () => rates.compare_short(before, after, size).within.to_fixed(9),
    )
  }

  for sections in [1, 2, 10, 1_000, groups.ceil_div(2), groups] {
    if 1 <= sections <= groups { time_breakdown(before, after, sections) }
  }

  0
}
