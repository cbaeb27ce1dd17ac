// Worked examples of each call, through the package's public names.

import chains { Chain, Chains, Link, RunError }
import ./helpers { refusal_text, short_spelling, spelled }

test "links that arrive in any order make one chain" {
  var pages = Chains<Text>.new()
  pages.link("usage", "index")
  pages.link("cover", "intro")
  expect pages.distance("cover", "index") is none

  pages.link("intro", "usage")
  expect pages.next("intro") == "usage" and pages.previous("intro") == "cover"
  expect pages.jump("cover", 3) == "index" and pages.jump("index", -2) == "intro"
  expect pages.distance("cover", "index") == 3 and pages.distance("usage", "intro") == -1
  expect pages.size == 3
}

test "a clashing link is refused, and the existing one is named" {
  var letters = spelled("a b, c d", :refuse)
  expect letters.link("a", "x") fails :has_successor(Link { from: "a", to: "b" })
  expect letters.link("x", "d") fails :has_predecessor(Link { from: "c", to: "d" })
  expect letters.link("a", "d") fails :has_successor(Link { from: "a", to: "b" })
  expect letters.size == 2
}

test "a refusal reads as a sentence" {
  var letters = spelled("a b", :refuse)
  expect refusal_text(() => letters.link("a", "x")) == "key a is already followed by b"
  expect refusal_text(() => letters.link("x", "b")) == "key b already follows a"
  expect refusal_text(() => letters.link("b", "a")) == "a link from b to a would close a loop"
}

test "a refusal quotes a key that isn't a plain word" {
  var cities = Chains<Text>.new()
  cities.link("New York", "Oslo")
  expect refusal_text(() => cities.link("New York", "Rome"))
    == `key "New York" is already followed by Oslo`
}

test "a refusal's text cuts a long key short, and the failure holds all of it" {
  long = "x".repeat(1001)
  var letters = spelled("{long} B", :refuse)
  expect refusal_text(() => letters.link("A", "B"))
    == `key B already follows "` + "x".repeat(1000) + `..."`
  expect letters.link("A", "B") fails :has_predecessor(link) and link.from == long
}

test "a repeated link does nothing" {
  var letters = spelled("a b", :refuse)
  letters.link("a", "b")
  expect letters.size == 1
}

test "a link that would close a loop is refused" {
  var letters = spelled("a b c", :refuse)
  expect letters.link("c", "a") fails :closes_loop(Link { from: "c", to: "a" })
  expect letters.link("x", "x") fails :closes_loop(Link { from: "x", to: "x" })
}

test "a jump past either end finds nothing, however far it goes" {
  letters = spelled("a b c", :refuse)
  expect letters.jump(each("b", "x"), each(2, -2, Int.max_value(), Int.min_value())) is none
}

data Stop { city: Text, day: Int }

test "a key can be a record" {
  oslo = Stop { city: "Oslo", day: 1 }
  rome = Stop { city: "Rome", day: 2 }
  var trip = Chains<Stop>.new()
  trip.link(oslo, rome)
  expect trip.next(oslo) == rome
  expect trip.link(oslo, oslo) fails :has_successor(Link { from: oslo, to: rome })
}

test "a key can be a character" {
  var letters = Chains<Char>.new()
  letters.link('a', 'b')
  expect letters.chain('b') == Chain { keys: ['a', 'b'], is_loop: false }
  expect refusal_text(() => letters.link('a', 'x')) == "key a is already followed by b"
}

test "a key can be a list of bytes, even an empty one" {
  var hashes = Chains<List<u8>>.new()
  hashes.link([1], [2])
  hashes.link([], [1])
  expect hashes.distance([], [2]) == 2
  expect hashes.link([1], [3]) fails :has_successor(link) and link.from == [1] and link.to == [2]
}

test "a key knows its chain's ends, and its own place there" {
  letters = spelled("a b c d, x y", :refuse)
  expect letters.first("c") == "a" and letters.last("c") == "d"
  expect letters.position("c") == 2 and letters.length("c") == 4
  expect letters.comes_before("a", "c") and not letters.comes_before("c", each("a", "c", "y"))
  expect letters.in_same_chain("d", "a") and not letters.in_same_chain("a", "y")
}

test "a key with no links is a chain of one" {
  letters = spelled("a b", :refuse)
  expect letters.first("x") == "x" and letters.last("x") == "x"
  expect letters.position("x") == 0 and letters.length("x") == 1
  expect letters.jump("x", 0) == "x" and letters.distance("x", "x") == 0
}

test "a cut removes one link, and returns its other key" {
  var letters = spelled("a b c d e", :refuse)
  expect letters.cut_after("b") == "c" and letters.cut_before("e") == "d"
  expect letters.last("a") == "b" and letters.first("d") == "c" and letters.length("e") == 1
  expect letters.cut_after("b") is none and letters.cut_before("x") is none
  expect letters.size == 2
}

test "a chain becomes a loop when its links close, and opens where it's cut" {
  var letters = spelled("a b c d")
  expect not letters.is_loop("b")
  letters.link("d", "a")
  expect letters.is_loop("b") and letters.length("b") == 4 and letters.next("d") == "a"

  letters.cut_after("b")
  expect not letters.is_loop("b") and letters.first("a") == "c" and letters.last("a") == "b"
}

test "a loop has no ends and no order" {
  letters = spelled("a b c a")
  expect letters.first("b") is none and letters.last("b") is none and letters.position("b") is none
  expect not letters.comes_before("a", "b") and not letters.comes_before("b", "a")
}

test "jumps go round a loop, and distances go forward" {
  letters = spelled("a b c a")
  expect letters.jump("b", 5) == "a" and letters.jump("b", -5) == "c"
  expect letters.jump("c", Int.max_value()) == "a" and letters.jump("a", Int.min_value()) == "b"
  expect letters.distance("a", "b") == 1 and letters.distance("b", "a") == 2
}

test "a key that's linked to itself is a loop of one" {
  var letters = spelled("a a")
  expect letters.is_loop("a") and letters.length("a") == 1 and letters.jump("a", -3) == "a"
  expect letters.cut_after("a") == "a" and not letters.is_loop("a") and letters.size == 0
}

test "reversing turns one chain or loop around, and leaves the others" {
  var letters = spelled("a b c d, x y z x, p q")
  letters.reverse("b")
  letters.reverse("y")
  expect letters.first("b") == "d" and letters.next("b") == "a" and letters.distance("d", "a") == 3
  expect letters.is_loop("x") and letters.next("x") == "z"
  expect letters.next("p") == "q"
}

test "removing a key or a run closes the gap" {
  var letters = spelled("a b c d e f", :refuse)
  letters.splice_out("b", "c")
  letters.remove("e")
  expect short_spelling(letters, "a") == "a d f" and short_spelling(letters, "b") == "b c"
  expect letters.length("e") == 1
}

test "a run moves within its chain, or into another" {
  var letters = spelled("a b c d e, x y", :refuse)
  letters.splice_after("e", "b", "c")
  expect short_spelling(letters, "a") == "a d e b c"
  letters.splice_before("y", "d", "b")
  expect short_spelling(letters, "a") == "a c" and short_spelling(letters, "x") == "x d e b y"
  letters.splice_before("a", "n", "n")
  expect short_spelling(letters, "n") == "n a c"
}

test "a loop stays closed as runs leave and join it, until the whole of it is moved" {
  var letters = spelled("a b c d a, x y")
  letters.splice_out("d", "b")
  expect short_spelling(letters, "c") == "c c" and short_spelling(letters, "d") == "d a b"
  letters.splice_after("c", "a", "b")
  expect short_spelling(letters, "c") == "c a b c"
  letters.splice_after("x", "b", "a")
  expect short_spelling(letters, "x") == "x b c a y"
}

test "a splice that makes no sense is refused, and changes nothing" {
  var letters = spelled("a b c d, x y", :refuse)
  expect letters.splice_out("c", each("b", "y", "n")) fails :not_a_run
  expect letters.splice_after(each("a", "b", "c"), "a", "c") fails :anchor_in_run
  expect short_spelling(letters, "a") == "a b c d" and short_spelling(letters, "x") == "x y"
}

test "a run is reversed where it lies" {
  var letters = spelled("a b c d e, w x y z w")
  letters.reverse_run("b", "d")
  expect short_spelling(letters, "a") == "a d c b e"
  letters.reverse_run("z", "w")
  expect short_spelling(letters, "w") == "w z x y w"
  letters.reverse_run("z", "w")
  expect short_spelling(letters, "w") == "w y x z w"
  expect letters.reverse_run("e", "a") fails :not_a_run
}

test "an open chain is listed from its start, and a loop from the key that's asked about" {
  letters = spelled("a b c, x y z x")
  expect letters.chain("b") == Chain { keys: ["a", "b", "c"], is_loop: false }
  expect letters.chain("y") == Chain { keys: ["y", "z", "x"], is_loop: true }
  expect letters.chain("n") == Chain { keys: ["n"], is_loop: false }
}

test "only chains that have a link are listed" {
  var letters = spelled("a b c, x y", :refuse)
  letters.cut_after("x")
  expect letters.all() == [Chain { keys: ["a", "b", "c"], is_loop: false }]
  expect letters.successors() == Map.of_pairs([("a", "b"), ("b", "c")])
}

test "a refused splice says why" {
  expect "{RunError.not_a_run}" == "the links from the run's first key don't lead to its last"
  expect "{RunError.anchor_in_run}" == "a run can't be moved next to one of its own keys"
}
