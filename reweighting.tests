import ./helpers { over }

type Age = young | elderly

test "a reweighted rate averages the groups' rates by the standard's sizes" {
  town = Rate<Age>.of([(:young, 1, 100), (:elderly, 90, 900)])
  expect town.reweighted(Map.of_pairs([(:young, 3), (:elderly, 1)])) == over(13, 400)
  expect town.reweighted(town.sizes()) == town.value()
}

test "two towns that only differ in their mix are equal once they're reweighted" {
  retirees = Rate<Age>.of([(:young, 1, 100), (:elderly, 90, 900)])
  students = Rate<Age>.of([(:young, 9, 900), (:elderly, 1, 10)])
  standard = retirees.plus(students).sizes()
  expect retirees.value() != students.value()
  expect retirees.reweighted(standard) == students.reweighted(standard)
}

test "a standard may add up to more than an Int can hold" {
  town = Rate<Age>.of([(:young, 1, 2), (:elderly, 1, 4)])
  most = Int.max_value()
  expect town.reweighted(Map.of_pairs([(:young, most), (:elderly, most)])) == over(3, 8)
}

test "an undefined rate isn't taken for zero" {
  town = Rate<Age>.of([(:young, 1, 100), (:elderly, each(0, 3), 0)])
  expect town.reweighted(Map.of_pairs([(:young, 3), (:elderly, 1)])) fails :no_rate(:elderly)
  expect town.reweighted(Map.of_pairs([(:young, 3), (:elderly, 0)])) == over(1, 100)
}

test "a group is only left out if the standard says so" {
  town = Rate<Age>.of([(:young, 1, 100), (:elderly, 90, 900)])
  expect town.reweighted(Map.of_pairs([(:young, 3)])) fails :not_in_standard(:elderly)
  expect town.reweighted(Map.of_pairs([(:young, 3), (:elderly, 0)])) == over(1, 100)
}

test "a group that another rate has no size for isn't quietly left out" {
  may = Rate<Text>.of([("books", 5, 50), ("hats", each(0, 3), 0)])
  june = Rate<Text>.of([("books", 5, 50), ("hats", 500, 600)])
  expect june.reweighted(may.sizes()) fails :not_in_standard("hats")
  expect june.without("hats").reweighted(may.sizes()) == over(1, 10)
}

test "a rate doesn't lose counts by being reweighted to its own sizes" {
  may = Rate<Text>.of([("books", 5, 50), ("hats", 3, 0)])
  expect may.reweighted(may.sizes()) fails :not_in_standard("hats")
}

test "a standard has to be a population" {
  town = Rate<Age>.of([(:young, 1, 100)])
  expect town.reweighted(Map.of_pairs([(:young, -1)])) fails :negative_size(:young)
  expect town.reweighted(Map.of_pairs([(:young, 0)])) fails :empty_standard
  expect Rate<Age>.new().reweighted(Map()) fails :empty_standard
}

test "a standard is refused for a group that it omits, and otherwise for its first fault" {
  rate = Rate<Text>.of([("a", 1, 10), ("b", 3, 0), ("c", 1, 10)])
  expect rate.reweighted(Map.of_pairs([("b", 1), ("a", -1)])) fails :not_in_standard("c")
  expect rate.reweighted(Map.of_pairs([("b", 1), ("a", -1), ("c", 1)])) fails :no_rate("b")
  expect rate.reweighted(Map.of_pairs([("a", -1), ("b", 1), ("c", 1)])) fails :negative_size("a")
}
