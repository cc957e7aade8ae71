// A shop's return rate went up, though it fell for every product. The package shows why.
import rates { Fraction, Rate }
import unicode

fn percent(rate: Fraction?) -> Text { rate?.to_percent(1) else "undefined" }

fn points(change: Fraction) -> Text {
  text = change.mul(Fraction.from_int(100)).to_fixed(2)
  if change.sign() > 0 { "+{text}" } else { text }
}

fn main() {
  // Each row is (group, returns, orders).
  may = Rate<Text>.of([("books", 40, 800), ("shoes", 60, 200)])
  june_online = Rate<Text>.of([("books", 3, 100), ("shoes", 140, 500)])
  june_in_store = Rate<Text>.of([("books", 13, 300), ("shoes", 10, 100)])
  june = june_online.plus(june_in_store)

  change = rates.compare(may, june)
  var rows: List<List<Text>> = [["Returns", "May", "June", "Within", "Mix"]]
  for row in change.groups {
    (before, after) = (percent(row.before.value()), percent(row.after.value()))
    rows.push([row.group, before, after, points(row.within), points(row.mix)])
  }

  (before, after) = (percent(change.before), percent(change.after))
  rows.push(["all", before, after, points(change.within), points(change.mix)])
  Console.print(unicode.format_table(rows, [:left, :right, :right, :right, :right]))

  Console.print("The rate moved by {points(change.difference)} points.")
  if change.is_reversal { Console.print("Careful: every product moved the other way.") }
  Console.print("With May's mix, June would have been {percent(june.reweighted(may.sizes()))}.")
  Console.print("Without online orders, June was {percent(june.minus(june_online).value())}.")
}
