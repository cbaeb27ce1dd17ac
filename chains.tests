import sim

test "a steady turnover of keys needs no more memory" {
  var window = Chains<Int>.new()
  for key in 0..1000 {
    window.link(key, key + 1)
    window.cut_after(key - 3)
  }

  expect window.size == 3 and window.keys.size == 4 and window.links.key_count() == 4
}

type Change =
  | link
  | link_weighted
  | set_weight
  | add_all
  | cut_after
  | cut_before
  | reverse
  | reverse_run
  | remove
  | splice_out
  | splice_after
  | splice_before

// Makes a change that's about one or both of these keys, with each weight or anchor in turn.
fn make_change(edit numbers: Chains<Int>, change: Change, a: Int, b: Int) {
  match change {
    :link => numbers.link(a, b)
    :link_weighted => numbers.link_weighted(a, b, each(-1, 0, 7, max_total_weight))
    :set_weight => numbers.set_weight(a, each(-1, 0, 7, max_total_weight))
    :add_all => {
      // The first link always fits, so a refusal of the second has something to leave out.
      var other = Chains<Int>.new(:track)
      other.link(8, 9)
      other.link_weighted(a, b, each(0, 7, max_total_weight))
      numbers.add_all(other)
    }
    :cut_after => numbers.cut_after(a)
    :cut_before => numbers.cut_before(a)
    :reverse => numbers.reverse(a)
    :reverse_run => numbers.reverse_run(a, b)
    :remove => numbers.remove(a)
    :splice_out => numbers.splice_out(a, b)
    :splice_after => numbers.splice_after(each(0..6), a, b)
    :splice_before => numbers.splice_before(each(0..6), a, b)
  }
}

test "no call panics on a chain, a loop or a new key, and a refused one changes nothing" {
  // The chain is 2, 0, 1. Keys 3 and 4 are a loop if that's allowed, and key 5 is new.
  var before = Chains<Int>.new(each(Loops.all))
  weight = each(0, 7)
  for (from, to) in [(0, 1), (2, 0), (3, 4), (4, 3)] {
    before.link_weighted(from, to, weight) catch _ {}
  }

  (a, b) = (each(0..6), each(0..6))
  _ = (before.next(a), before.previous(a), before.first(a), before.last(a), before.jump(a, b - 3))
  _ = (before.position(a), before.length(a), before.is_loop(a), before.chain(a), before.all())
  _ = (before.distance(a, b), before.in_same_chain(a, b), before.comes_before(a, b))
  _ = (before.weight(a), before.total(a), before.between(a, b), before.reach(a, 5 * (b - 3)))
  expect (before.next(a) == b) == (before.previous(b) == a)
  expect before.loops is :track or not before.is_loop(a)

  var after = copy before
  make_change(edit after, each(Change.all), a, b) catch _ {
    expect after.successors() == before.successors()
    expect after.size == before.size and after.keys.keys() == before.keys.keys()
    expect every key in 0..6 { after.weight(key) == before.weight(key) }
  }
}

test "a chain keeps its keys as it outgrows a row and a leaf, and is cut down again" {
  var numbers = Chains<Int>.new(loops: :track)
  for key in 0..140 { numbers.link(key, key + 1) }
  numbers.link(140, 0)
  numbers.reverse(7)
  for key in [0, 100, 50, 30, 29] { numbers.cut_after(key) }
  expect numbers.all().map(chain => chain.keys.size).sorted() == [20, 29, 41, 50]
}

// How many bytes it takes to link a chain with these weights, and then rearrange it.
fn bytes_for(weight: Int?) -> Int {
  sim.bytes_allocated(() => {
    var numbers = Chains<Int>.new()
    for key in 0..1000 {
      if weight is some(given) {
        numbers.link_weighted(key, key + 1, given)
      } else {
        numbers.link(key, key + 1)
      }
    }

    numbers.reverse_run(10, 900)
    numbers.splice_after(5, 950, 960)
    numbers.remove(500)
  })
}

test "weights take no memory until one isn't 0" {
  expect bytes_for(0) == bytes_for(none) and bytes_for(1) >= bytes_for(none) + 16 * 1000
}

// How many bytes it takes for a container to take in another's links.
fn bytes_to_add(edit numbers: Chains<Int>, other: Chains<Int>) -> Int {
  sim.bytes_allocated(() => _ = numbers.add_all(other))
}

test "links that are taken in bring none of the room that their container once needed" {
  var shrunk = Chains<Int>.new(), small = Chains<Int>.new()
  for key in 0..5000 { shrunk.link_weighted(key, key + 1, 1) }
  for key in 50..5000 { shrunk.cut_after(key) }
  for key in 0..50 { small.link_weighted(key, key + 1, 1) }

  var from_shrunk = Chains<Int>.new(), from_small = Chains<Int>.new()
  expect bytes_to_add(edit from_shrunk, shrunk) == bytes_to_add(edit from_small, small)
  expect from_shrunk.size == 50 and from_shrunk.total(0) == 50
}
