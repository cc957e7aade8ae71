// Times users' jobs at their real sizes, in a built program. Each has to get its exact answer in
// under 10 s. A test of how one call's time grows needs no clock, and belongs in
// tests/scaling.tests.
import rates { Fraction, Rate }
import ../tests/large

fn check(what: Str, is_right: Bool) {
  if not is_right { panic("wrong answer: {what}") }
}

fn timed<T, E>(job: Str, work: fn() -> T fails E) -> T fails E {
  start = Clock.monotonic()
  answer = work()
  time = Clock.monotonic() - start
  Console.print("{job}: {time}")
  if time >= 10s { panic("{job} took {time}") }
  answer
}

fn work_with_rows() {
  before = Rate<Int>.of(List.filled_by(20_000, g => (g, g % 7, 10 + g * 7919 % 100_000)))
  after = Rate<Int>.of(List.filled_by(20_000, g => (g, g % 11, 10 + g * 104_729 % 100_000)))
  change = rates.compare(before, after)

  var total = Fraction.from_int(0)
  timed("adding the rows", () => {
    for row in change.groups { total = total.add(row.within) }
  })

  check("the rows' total", total == change.within and total.to_fixed(12) == "0.000128075048")

  timed("subtracting the rows", () => {
    for row in change.groups { total = total.sub(row.within) }
  })

  check("what's left", total == Fraction.from_int(0))

  shares = timed("dividing the rows", () => {
    change.groups.map(row => row.within.div(change.within)?.to_percent(2) else "")
  })

  percents = shares.map(share => share.trim_suffix("%").to_float() else panic("a share is missing"))
  check("the largest share", percents.find_max_by(n => n) == 16_642 and shares[16_642] == "12.27%")
  check("the least share", percents.find_min_by(n => n) == 543 and shares[543] == "-3.92%")

  signs = timed("multiplying the rows", () => {
    change.groups.map(row => row.within.mul(change.within).sign())
  })

  check("the products' signs", signs == change.groups.map(row => row.within.sign()))
}

fn cancel_orders() {
  var running = large.before()
  check("the total", "{running.total}" == "299995 out of 5799685")

  others = timed("leaving out each group", () => {
    running.groups.map((_, counts) => {
      rest = running.total.minus(counts) else panic("a group is part of the total")
      (rest, rest.value())
    })
  })

  check("all but group 96", "{others[96].0}" == "299990 out of 5799579")
  check("the rate without group 96", others[96].1 == running.without(96).value())

  timed("canceling orders", () => {
    for g in 0..100_000 { running.take_away(Rate<Int>.of([(g, 0, 1)])) }
  })

  check("the orders that are left", "{running.total}" == "299995 out of 5699685")
}

fn orders_in(hour: Int) -> Rate<Int> {
  Rate<Int>.of(List.filled_by(200, at => {
    order = 200 * hour + at
    (order * 7919 % 100_000, order % 2, 1)
  }))
}

fn move_a_window() {
  var window = Rate<Int>.new()
  timed("moving a window", () => {
    for hour in 0..8760 {
      window.add_all(orders_in(hour))
      if hour >= 720 { window.take_away(orders_in(hour - 720)) }
    }
  })

  check("the last 30 days", "{window.total}" == "72000 out of 144000")
  check("the window's groups", window.groups.size == 100_000)
}

fn main() {
  work_with_rows()
  move_a_window()
  cancel_orders()
}
