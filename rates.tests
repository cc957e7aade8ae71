import ./helpers { over }

type Returns = Rate<Text>

test "the overall rate comes from the counts, and isn't the average of the groups' rates" {
  rate = Returns.of([("shoes", 1, 2), ("books", 9, 98)])
  expect rate.value() == over(1, 10)
  expect rate.counts("shoes").value() == over(1, 2)
  expect "{rate.total}" == "10 out of 100"
}

test "rows of one group are pooled, and groups stay in the order they came" {
  rate = Returns.of([("shoes", 1, 2), ("books", 0, 5), ("shoes", 2, 4)])
  expect rate.counts("shoes") == Counts { numerator: 3, denominator: 6 }
  expect rate.groups.keys() == ["shoes", "books"]
}

test "zero out of zero is undefined, and zero out of five is zero" {
  expect Returns.new().value() is none
  expect Returns.of([("shoes", 0, 0)]) == Returns.new()

  rate = Returns.of([("shoes", 0, 0), ("books", 0, 5)])
  expect rate.counts(each("shoes", "hats")).value() is none
  expect rate.value() == over(0, 1)
}

test "a return can be counted before its order" {
  var rate = Returns.of([("shoes", 3, 0)])
  expect rate.value() is none
  rate.add("shoes", 0, 2)
  expect rate.value() == over(3, 2)
}

test "counts that are refused change nothing" {
  most = Int.max_value()
  full = Returns.of([("shoes", most, most)])
  var rate = copy full
  group: Text = each("shoes", "books")
  expect rate.add(group, -1, 0) fails :negative
  expect rate.add(group, 0, -1) fails :negative
  expect rate.add(group, 1, 0) fails :too_large
  expect rate.add(group, 0, 1) fails :too_large
  expect rate == full
}

test "rows are refused for the first fault that they have" {
  most = Int.max_value()
  expect Returns.of([("shoes", 5, 9), ("shoes", -1, 0)]) fails :negative
  expect Returns.of([("shoes", 0, Int.min_value())]) fails :negative
  expect Returns.of([("shoes", most, 1), ("hats", 1, 1), ("hats", -1, 0)]) fails :too_large
}

test "pooling adds the counts of each group" {
  north = Returns.of([("shoes", 1, 2), ("books", 1, 10)])
  south = Returns.of([("hats", 0, 8), ("shoes", 8, 80)])
  both = Returns.of([("shoes", 9, 82), ("books", 1, 10), ("hats", 0, 8)])
  expect north.plus(south) == both
  expect pool([south, Returns.new(), north]) == both
}

test "a running total takes in a whole batch, or none of it" {
  var running = Returns.of([("shoes", 1, 2)])
  running.add_all(Returns.of([("hats", 0, 8), ("shoes", 8, 80)]))
  expect running.add_all(Returns.of([
    ("shoes", 1, 1),
    ("toys", 0, Int.max_value() - 90),
  ])) fails :too_large
  expect running == Returns.of([("shoes", 9, 82), ("hats", 0, 8)])

  running.add_all(running)
  expect running == Returns.of([("shoes", 18, 164), ("hats", 0, 16)])
}

test "a pool of nothing is undefined" {
  expect pool(List<Returns>()).value() is none
  expect Returns.new().plus(Returns.new()).value() is none
}

test "a pool is exact up to the largest Int, and refused beyond it" {
  large = Returns.of([("shoes", 0, Int.max_value() - 1)])
  one = Returns.of([("books", 1, 1)])
  expect pool([large, one]).value() == over(1, Int.max_value())
  expect pool([large, one, one]) fails :too_large
  expect pool([one, one, large]) fails :too_large
}

test "taking a subgroup away leaves everyone else" {
  everyone = Returns.of([("shoes", 9, 40), ("hats", 1, 5), ("books", 3, 55)])
  members = Returns.of([("hats", 1, 5), ("shoes", 2, 10)])
  others = everyone.minus(members)
  expect others == Returns.of([("shoes", 7, 30), ("books", 3, 55)])
  expect others.groups.keys() == ["shoes", "books"]
  expect others.plus(members) == everyone
  expect everyone.minus(everyone).value() is none
}

test "a subgroup has to fit in each group, and not just in the total" {
  everyone = Returns.of([("shoes", 2, 10), ("books", 50, 500)])
  expect everyone.minus(Returns.of([("shoes", 3, 10)])) fails NotASubgroup { group: "shoes" }
  expect everyone.minus(Returns.of([("shoes", 2, 11)])) fails NotASubgroup { group: "shoes" }
  expect everyone.minus(Returns.of([("hats", 0, 1)])) fails NotASubgroup { group: "hats" }
}

test "a group that's emptied leaves a running total, and comes back at the end" {
  var running = Returns.of([("a", 1, 10), ("b", 2, 20), ("c", 3, 30)])
  earlier = copy running
  running.take_away(Returns.of([("a", 1, 10), ("c", 1, 5)]))
  expect running == Returns.of([("b", 2, 20), ("c", 2, 25)])
  expect running.groups.keys() == ["b", "c"] and "{running.total}" == "4 out of 45"
  expect earlier == Returns.of([("a", 1, 10), ("b", 2, 20), ("c", 3, 30)])

  running.add_all(Returns.of([("a", 1, 10)]))
  expect running.groups.keys() == ["b", "c", "a"]
  running.take_away(running)
  expect running == Returns.new()
}

test "a refusal names the subgroup's first group at fault, and leaves a running total as it was" {
  start = Returns.of([("a", 1, 10), ("b", 2, 20), ("c", 3, 30)])
  subgroup = Returns.of([("a", 1, 5), ("c", 4, 5), ("b", 0, 21)])
  var running = copy start
  expect start.minus(subgroup) fails NotASubgroup { group: "c" }
  expect running.take_away(subgroup) fails NotASubgroup { group: "c" }
  expect running == start and running.groups.keys() == ["a", "b", "c"]
}

test "either way of taking away can leave a group with no denominator" {
  start = Returns.of([("a", 9, 10), ("b", 3, 10)])
  subgroup = Returns.of([("a", 0, 8), ("b", 0, 10)])
  var running = copy start
  running.take_away(subgroup)
  for rest in [start.minus(subgroup), running] {
    expect rest.groups.map((group, counts) => "{group}: {counts}")
      == ["a: 9 out of 2", "b: 3 out of 0"]
    expect "{rest.total}" == "12 out of 2"
    expect rest.counts("b").value() is none and rest.sizes().keys() == ["a"]
  }

  (stray, alone) = (Returns.of([("b", 3, 0)]), Returns.of([("a", 9, 2)]))
  expect running.minus(stray) == alone
  running.take_away(stray)
  expect running == alone
}

test "whole groups can be left out" {
  rate = Returns.of([("shoes", 9, 40), ("hats", 1, 5), ("books", 3, 55)])
  expect rate.without("shoes").value() == over(4, 60)
  expect rate.without("toys") == rate
  expect rate.filter(product => product.size == 5) == rate.without("hats")
}

type Region = north | south

test "groups can be pooled into coarser ones" {
  rate = Rate<(Region, Int)>.of([
    ((:north, 2025), 1, 2),
    ((:south, 2025), 3, 4),
    ((:north, 2026), 5, 60),
  ])
  expect rate.regroup(((region, _)) => region) == Rate<Region>.of([(:north, 6, 62), (:south, 3, 4)])
}

test "a rate that's as large as can be is still regrouped, filtered and reduced" {
  most = Int.max_value()
  full = Returns.of([("shoes", most - 3, 1), ("hats", 3, 0), ("books", 0, most - 1)])
  expect full.regroup(_ => 0) == Rate<Int>.of([(0, most, most)])
  expect full.filter(_ => true) == full
  expect full.minus(Returns.new()) == full
  expect full.minus(full) == Returns.new()

  var running = copy full
  running.take_away(full.without("hats"))
  expect running == Returns.of([("hats", 3, 0)])
}

test "pooling, regrouping and filtering list groups in the order they were first counted" {
  rate = Returns.of([("shoes", 9, 40), ("hats", 1, 5), ("books", 3, 55)])
  more = Returns.of([("toys", 1, 2), ("hats", 1, 2), ("bags", 1, 2)])
  expect pool([rate, more]).groups.keys() == ["shoes", "hats", "books", "toys", "bags"]
  expect rate.regroup(product => product.size).groups.keys() == [5, 4]
  expect rate.without("shoes").groups.keys() == ["hats", "books"]
}

test "a refusal says what's wrong, and in which group" {
  hats: Text = "hats"
  expect "{CountError.negative}" == "a count can't be negative"
  expect "{CountError.too_large}" == "the counts add up to more than an Int can hold"
  expect "{NotASubgroup { group: hats }}" == "the subgroup counts more in hats than the whole does"
  expect "{ReweightError.no_rate(hats)}" == "the standard includes hats, whose rate is undefined"
  expect "{ReweightError.negative_size(hats)}" == "the standard gives hats a negative size"
  expect "{ReweightError.not_in_standard(hats)}"
    == "the standard has no size for hats (0 would leave it out)"
  expect "{ReweightError<Text>.empty_standard}" == "the standard's sizes add up to 0"
  expect "{CompareError<Text>.undefined}"
    == "a rate whose total denominator is 0 is undefined, and can't be compared"
  expect "{CompareError.no_denominator(hats)}" == "hats has a numerator, but its denominator is 0"
}
