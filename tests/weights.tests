// Worked examples of weights, through the package's public names.

import chains { Chains, Link, Loops, Reach, WeightError }
import random
import ./helpers { limit, spelled, spelling }

const trip = "A 5 B 7 C 0 D 3 E"
const round_trip = "A 5 B 7 C 2 A"

// Makes a change to a new chain, and spells what then follows from a key.
fn after<E>(before: Str, start: Text, change: fn(edit Chains<Text>) fails E) -> Text fails E {
  var chains = spelled(before) catch _ { panic("the spelling is of one chain") }
  change(edit chains)
  spelling(chains, start)
}

test "a link has the weight that it was given, or else 0" {
  var chains = spelled(trip)
  expect chains.weight("B") == 7 and chains.weight("E") is none and chains.weight("X") is none

  chains.link("E", "F")
  chains.set_weight("B", 9)
  expect spelling(chains, "A") == "A 5 B 9 C 0 D 3 E 0 F"
}

test "a link that's cut loses its weight" {
  var chains = spelled(round_trip)
  chains.cut_after("A")
  expect spelling(chains, "B") == "B 7 C 2 A"

  chains.link("A", "B")
  chains.cut_before("C")
  chains.link("B", "C")
  expect spelling(chains, "A") == "A 0 B 0 C 2 A"
}

test "a link that's turned around keeps its weight" {
  expect after(trip, "E", chains => chains.reverse("C")) == "E 3 D 0 C 7 B 5 A"
  expect after(trip, "A", chains => chains.reverse_run("B", "D")) == "A 5 D 0 C 7 B 3 E"
  expect after("A 12 C 2 A", "A", chains => chains.reverse("A")) == "A 2 C 12 A"
  expect after(round_trip, "A", chains => chains.reverse_run("B", "A")) == "A 2 C 7 B 5 A"
  expect after(round_trip, "B", chains => chains.reverse_run("C", "A")) == "B 7 A 2 C 5 B"
}

test "the link that closes a gap weighs as much as the two that it replaces" {
  expect after(trip, "A", chains => chains.remove("B")) == "A 12 C 0 D 3 E"
  expect after(trip, "A", chains => chains.remove("E")) == "A 5 B 7 C 0 D"
  expect after(trip, "B", chains => chains.remove("A")) == "B 7 C 0 D 3 E"
  expect after(trip, "A", chains => chains.splice_out("B", "D")) == "A 8 E"
  expect after(trip, "B", chains => chains.splice_out("B", "D")) == "B 7 C 0 D"
}

test "keys and runs are taken out of a loop" {
  var chains = spelled(round_trip)
  chains.remove("B")
  expect spelling(chains, "A") == "A 12 C 2 A"

  chains.remove("C")
  expect spelling(chains, "A") == "A 14 A"
  expect after(round_trip, "B", whole => whole.splice_out("B", "A")) == "B 7 C 2 A"
}

test "a run's link with its anchor weighs 0, and its other one takes the displaced weight" {
  expect after(trip, "A", chains => chains.splice_after("A", "X", "X")) == "A 0 X 5 B 7 C 0 D 3 E"
  expect after(trip, "A", chains => chains.splice_before("B", "X", "X")) == "A 5 X 0 B 7 C 0 D 3 E"
  expect after(trip, "A", chains => chains.splice_after("D", "B", "C")) == "A 5 D 0 B 7 C 3 E"
}

test "a splice that leaves every link as it was leaves the weights too" {
  expect after(trip, "A", chains => chains.splice_after("A", "B", "C")) == trip
  expect after(trip, "A", chains => chains.splice_before("C", "B", "B")) == trip
  expect after(round_trip, "A", chains => chains.splice_before("A", "B", "C")) == round_trip
}

test "moving a key away and back needn't restore the weights" {
  var chains = spelled("A 5 B 7 C", each(Loops.all))
  chains.splice_after("A", "C", "C")
  expect spelling(chains, "A") == "A 0 C 5 B"

  chains.splice_after("B", "C", "C")
  expect spelling(chains, "A") == "A 5 B 0 C" and chains.total("A") == 5
}

test "a run can be moved next to an anchor that has no links" {
  var chains = spelled("A 5 B 7 C 3 D", each(Loops.all))
  chains.splice_after("X", "B", "C")
  expect spelling(chains, "A") == "A 8 D" and spelling(chains, "X") == "X 0 B 7 C"
  expect chains.size == 3
}

test "a whole loop is opened as it goes into a chain" {
  var chains = spelled("{round_trip}, P 4 Q")
  chains.splice_before("Q", "B", "A")
  expect spelling(chains, "P") == "P 4 B 7 C 2 A 0 Q"
  expect chains.total("P") == 13 and not chains.is_loop("P")
}

test "each refusal of a weight can be told from the others" {
  var chains = spelled("A 5 B")
  a_to_b = Link<Text> { from: "A", to: "B" }
  chains.link("A", "B")
  chains.link_weighted("A", "B", 5)
  expect chains.link_weighted("A", "B", 6) fails :has_weight(link, 5) and link == a_to_b

  expect chains.link_weighted("A", "C", -1) fails :has_successor(clash) and clash == a_to_b
  expect chains.link_weighted("B", "C", -1) fails :negative(-1)
  expect chains.set_weight("B", 1) fails :no_link("B")

  expect chains.link_weighted("B", "C", limit - 4) fails :past_limit(_)
  expect chains.size == 1 and spelling(chains, "A") == "A 5 B"

  chains.link_weighted("X", "Y", limit - 5)
  expect chains.set_weight("A", 6) fails :past_limit(6)
  chains.link("B", "C")

  chains.cut_after("X")
  chains.set_weight("A", 6)
  expect spelling(chains, "A") == "A 6 B 0 C"
}

test "what's wrong with a link is reported ahead of what's wrong with its weight" {
  var chains = spelled("A 5 B", loops: :refuse)
  weight = each(Int.min_value(), -1, limit + 1, Int.max_value())
  expect chains.link_weighted("A", "B", weight) fails :has_weight(_, 5)
  expect chains.link_weighted("A", "C", weight) fails :has_successor(_)
  expect chains.link_weighted("C", "B", weight) fails :has_predecessor(_)
  expect chains.link_weighted("B", "A", weight) fails :closes_loop(_)
  expect chains.set_weight("X", weight) fails :no_link("X")
  if weight < 0 {
    expect chains.set_weight("A", weight) fails :negative(_)
  } else {
    expect chains.set_weight("A", weight) fails :past_limit(_)
  }

  expect chains.size == 1 and spelling(chains, "A") == "A 5 B"
}

test "only the rise in a weight counts toward the limit" {
  var chains = spelled("A {limit - 1} B")
  chains.set_weight("A", limit)
  chains.link_weighted("B", "C", 0)
  expect spelling(chains, "A") == "A {limit} B 0 C"
}

test "a refused weight says why" {
  link = Link<Text> { from: "A", to: "B" }
  expect "{WeightError<Text>.has_weight(link, 5)}" == "the link from A to B already weighs 5"
  expect "{WeightError<Text>.no_link("B")}" == "there's no link from key B"
  expect "{WeightError<Text>.negative(-1)}" == "a weight of -1 is negative"
  expect "{WeightError<Text>.past_limit(6)}"
    == "a weight of 6 would take all the weights together past 10^18"
}

test "weights add up along a chain" {
  chains = spelled(trip)
  expect chains.total("C") == 15 and chains.total("X") == 0
  expect chains.between("A", "E") == 15 and chains.between("D", "B") == -7
  expect chains.between("C", "C") == 0 and chains.between("X", "X") == 0
  expect chains.between("A", "X") is none
}

fn reached(key: Text, left: Int) -> Reach<Text> { Reach { key, left } }

test "a budget is spent along a chain, in either direction" {
  chains = spelled(trip)
  expect chains.reach("A", 11) == reached("B", 6)
  expect chains.reach("A", 12) == reached("D", 0)
  expect chains.reach("A", 100) == reached("E", 85)
  expect chains.reach("C", 0) == reached("D", 0)
  expect chains.reach("E", -3) == reached("C", 0)
  expect chains.reach("E", -20) == reached("A", -5)
  expect chains.reach("X", 4) == reached("X", 4)
  expect chains.reach("B", Int.max_value()) == reached("E", Int.max_value() - 10)
  expect chains.reach("B", Int.min_value()) == reached("A", Int.min_value() + 5)
}

test "weights are counted forward round a loop, and a budget goes round as often as it can" {
  chains = spelled(round_trip)
  expect chains.total("B") == 14 and chains.between("C", "B") == 7
  expect chains.reach("A", 1406) == reached("B", 1)
  expect chains.reach("A", -3) == reached("C", -1)
  expect chains.reach("A", Int.min_value()) == reached("C", -6)
  expect spelled("P 0 Q 0 P").reach("P", each(1, 0, -1)) is none
}

test "a budget that whole laps use up still follows the links that weigh 0" {
  chains = spelled("A 0 B {limit} C 0 A")
  expect chains.reach("A", 9 * limit) == reached("B", 0)
  expect chains.reach("A", -9 * limit) == reached("C", 0)
}

test "a loop of one can weigh as much as the limit" {
  var chains = spelled("A 999999999999999999 B 1 A")
  chains.remove("B")
  expect spelling(chains, "A") == "A {limit} A"
  expect chains.reach("A", Int.max_value()) == reached("A", 223_372_036_854_775_807)
  expect chains.reach("A", Int.min_value()) == reached("A", -223_372_036_854_775_808)
  expect chains.link_weighted("X", "Y", 1) fails :past_limit(1)

  chains.cut_after("A")
  chains.link_weighted("X", "Y", limit)
  expect spelling(chains, "X") == "X {limit} Y"
}

test "a chain of a million links is measured, and then reversed" {
  set_time_limit(120s)
  var numbers = Chains<Int>.new()
  var order = List.filled_by(1_000_000, key => key)
  var rng = random.new(1)
  rng.shuffle(edit order)
  for key in order { numbers.link_weighted(key, key + 1, key % 10) }
  expect numbers.total(0) == 4_500_000 and numbers.between(250_000, 750_005) == 2_250_010
  expect numbers.reach(0, 2_250_000) == Reach { key: 500_001, left: 0 }

  numbers.reverse(0)
  expect numbers.between(250_000, 750_005) == -2_250_010
  expect numbers.reach(1_000_000, 20) == Reach { key: 999_998, left: 3 }
}
