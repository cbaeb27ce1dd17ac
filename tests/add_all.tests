// Worked examples of taking in another container's links, through the package's public names.

import chains { Chains, Link, Loops, Reach }
import ./helpers { limit, refusal_text, spelled, spelling }

// Whether two containers have the same links, with the same weights.
fn are_alike(a: Chains<Text>, b: Chains<Text>) -> Bool {
  a.size == b.size
    and a.successors().all((from, to) => b.next(from) == to and b.weight(from) == a.weight(from))
}

fn link(from: Text, to: Text) -> Link<Text> { Link { from, to } }

test "chains join end to end, and the other container keeps just its own links" {
  var chains = spelled("A 5 B 7 C", each(Loops.all))
  other = spelled("C 2 D 3 E")
  expect chains.add_all(other) == 2 and spelling(chains, "A") == "A 5 B 7 C 2 D 3 E"
  expect chains.total("A") == 17 and chains.between("B", "E") == 12
  expect other.size == 2 and spelling(other, "C") == "C 2 D 3 E"
}

test "the other container's links fill gaps" {
  var chains = spelled("A 1 B, C 3 D, E 5 F", each(Loops.all))
  expect chains.add_all(spelled("B 2 C, D 4 E, X 0 Y")) == 3 and chains.size == 6
  expect spelling(chains, "A") == "A 1 B 2 C 3 D 4 E 5 F" and spelling(chains, "X") == "X 0 Y"
  expect chains.reach("A", 9) == Reach<Text> { key: "D", left: 3 }
}

test "a link that both have is kept once" {
  var chains = spelled("A 5 B 7 C 0 D", each(Loops.all))
  other = spelled("B 7 C 0 D 3 E")
  joined = spelled("A 5 B 7 C 0 D 3 E")
  expect chains.add_all(other) == 1 and are_alike(chains, joined)
  expect chains.add_all(other) == 0 and are_alike(chains, joined)
  expect chains.add_all(chains) == 0 and are_alike(chains, joined)
}

test "either container may be empty, and later changes to one don't touch the other" {
  var other = spelled("A 5 B 7 C"), chains = Chains<Text>.new()
  expect other.add_all(chains) == 0 and are_alike(other, spelled("A 5 B 7 C"))
  expect chains.add_all(other) == 2 and chains.loops is :refuse

  chains.cut_after("A")
  other.reverse("A")
  expect are_alike(chains, spelled("B 7 C")) and are_alike(other, spelled("C 7 B 5 A"))
}

test "loops are closed and taken in where they're tracked" {
  var chains = spelled("A 5 B 7 C")
  expect chains.add_all(spelled("C 2 A, P 1 Q 4 P")) == 3
  expect chains.is_loop("A") and spelling(chains, "A") == "A 5 B 7 C 2 A"
  expect chains.is_loop("P") and spelling(chains, "P") == "P 1 Q 4 P"
}

test "each container keeps its own setting for loops" {
  var chains = spelled("A 5 B", :refuse), other = spelled("B 7 C", :track)
  expect chains.add_all(other) == 1
  expect chains.link("C", "A") fails :closes_loop(_)

  other.link("C", "B")
  expect other.is_loop("B") and not chains.is_loop("B")
}

test "links are taken in as the other container's changes left them" {
  var other = spelled("A 5 B 7 C 0 D 3 E"), chains = spelled("A 4 Z")
  other.reverse("A")
  other.remove("B")
  expect chains.add_all(other) == 3 and are_alike(chains, spelled("E 3 D 0 C 12 A 4 Z"))
}

test "one clash refuses every link, and names the link that's in the way" {
  before = spelled("A 5 B 0 C", each(Loops.all))
  var chains = copy before
  expect chains.add_all(spelled("X 1 Y, A 5 Z")) fails :has_successor(a) and a == link("A", "B")
  expect chains.add_all(spelled("X 1 Y 5 B")) fails :has_predecessor(b) and b == link("A", "B")
  expect chains.add_all(spelled("X 1 A 5 C")) fails :has_successor(c) and c == link("A", "B")
  expect chains.add_all(spelled("X 1 A 0 B")) fails :has_weight(d, 5) and d == link("A", "B")
  expect chains.add_all(spelled("X 1 A 5 B 2 C")) fails :has_weight(e, 0) and e == link("B", "C")
  expect are_alike(chains, before)
}

test "a batch without weights can't be taken in again once one of its links has a weight" {
  var chains = Chains<Text>.new(), other = spelled("A B, X Y", :refuse)
  expect chains.add_all(other) == 2
  chains.set_weight("A", 5)
  chains.link("A", "B")

  other.link("Y", "Z")
  expect refusal_text(() => _ = chains.add_all(other)) == "the link from A to B already weighs 5"
  expect are_alike(chains, spelled("A 5 B, X 0 Y"))
}

test "a refused loop refuses every link, however many of them it takes to close it" {
  before = spelled("A 1 B, C 3 D, E 5 F", loops: :refuse)
  var chains = copy before
  loop_links = each("B 2 A", "B 2 C, D 4 E, F 6 A", "A 1 B 2 P 0 Q 2 A", "P 1 Q 4 P", "P 0 P")
  other = spelled("X 1 Y, {loop_links}")
  expect chains.add_all(other) fails :closes_loop(named)
    and named.from != "X"
    and other.next(named.from) == named.to
    and before.next(named.from) is none
  expect are_alike(chains, before)
}

test "only new links count toward the limit on weights" {
  before = spelled("A {limit - 5} B")
  var chains = copy before
  expect chains.add_all(spelled("B 3 C, X 3 Y")) fails :past_limit(6) and are_alike(chains, before)
  expect chains.add_all(spelled("A {limit - 5} B 3 C, X 2 Y")) == 2
  expect chains.total("A") + chains.total("X") == limit
}

test "a clash is reported ahead of a loop, and a loop ahead of the limit" {
  var chains = spelled("A 5 B, C 5 D", loops: :refuse)
  expect chains.add_all(spelled("X {limit} Y, B 0 A, C 0 Z")) fails :has_successor(_)
  expect chains.add_all(spelled("X {limit} Y, B 0 A, C 0 D")) fails :has_weight(_, 5)
  expect chains.add_all(spelled("X {limit} Y, B 0 A")) fails :closes_loop(_)
}

test "half a million links are taken in at once, and then many small batches" {
  set_time_limit(120s)
  var numbers = Chains<Int>.new(), odd = Chains<Int>.new()
  for key in 0..1_000_000 {
    edit half = if key % 2 == 0 { numbers } else { odd }
    half.link_weighted(key, key + 1, key % 10)
  }

  expect numbers.add_all(odd) == 500_000 and numbers.total(0) == 4_500_000

  for key in 1_000_000..1_100_000 {
    var batch = Chains<Int>.new()
    batch.link_weighted(key, key + 1, 1)
    numbers.add_all(batch)
  }

  expect numbers.distance(0, 1_100_000) == 1_100_000 and numbers.total(0) == 4_600_000
}
