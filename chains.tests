import sim

test "a steady turnover of keys needs no more memory" {
  var window = Chains<Int>.new()
  for key in 0..1000 {
    window.link(key, key + 1)
    window.cut_after(key - 3)
  }

  expect window.size == 3 and window.keys.size == 4 and window.links.key_count() == 4
}

test "no call panics on a chain, a loop or a new key, and a refused one changes nothing" {
  var before = Chains<Int>.new(each(Loops.all))
  for (from, to) in [(0, 1), (2, 0), (3, 4), (4, 3)] {
    before.link(from, to) catch _ {}
  }

  (a, b) = (each(0..6), each(0..6))
  _ = (before.next(a), before.previous(a), before.first(a), before.last(a), before.jump(a, b - 3))
  _ = (before.position(a), before.length(a), before.is_loop(a), before.chain(a))
  _ = (before.distance(a, b), before.in_same_chain(a, b), before.comes_before(a, b))
  expect (before.next(a) == b) == (before.previous(b) == a)
  expect before.loops is :track or not before.is_loop(a)

  for change in 0..11 {
    var after = copy before
    {
      match change {
        0 => after.link(a, b)
        1 => _ = after.cut_after(a)
        2 => _ = after.cut_before(a)
        3 => after.reverse(a)
        4 => after.reverse_run(a, b)
        5 => after.remove(a)
        6 => after.splice_out(a, b)
        7 | 8 => after.splice_after(if change == 7 { 1 } else { 3 }, a, b)
        else => after.splice_before(if change == 9 { 0 } else { 5 }, a, b)
      }
    } catch _ {
      expect after.successors() == before.successors()
      expect after.size == before.size and after.keys.keys() == before.keys.keys()
    }
  }
}

test "a chain keeps its keys as it outgrows a row and a leaf, and is cut down again" {
  var numbers = Chains<Int>.new(loops: :track)
  for key in 0..140 { numbers.link(key, key + 1) }
  numbers.link(140, 0)
  numbers.reverse(7)
  for key in [0, 100, 50, 30, 29] { numbers.cut_after(key) }
  expect numbers.all().map(chain => chain.keys.size).sorted() == [20, 29, 41, 50]
}

// How many bytes it takes to link a chain with these weights, and then rearrange it.
fn bytes_for(weight: Int?) -> Int {
  sim.bytes_allocated(() => {
    var numbers = Chains<Int>.new()
    for key in 0..1000 {
      if weight is some(given) {
        numbers.link_weighted(key, key + 1, given)
      } else {
        numbers.link(key, key + 1)
      }
    }

    numbers.reverse_run(10, 900)
    numbers.splice_after(5, 950, 960)
    numbers.remove(500)
  })
}

test "weights take no memory until one isn't 0" {
  expect bytes_for(0) == bytes_for(none) and bytes_for(1) >= bytes_for(none) + 16 * 1000
}

// How many bytes it takes for a container to take in another's links.
fn bytes_to_add(edit numbers: Chains<Int>, other: Chains<Int>) -> Int {
  sim.bytes_allocated(() => _ = numbers.add_all(other))
}

test "links that are taken in bring none of the room that their container once needed" {
  var shrunk = Chains<Int>.new(), small = Chains<Int>.new()
  for key in 0..5000 { shrunk.link_weighted(key, key + 1, 1) }
  for key in 50..5000 { shrunk.cut_after(key) }
  for key in 0..50 { small.link_weighted(key, key + 1, 1) }

  var from_shrunk = Chains<Int>.new(), from_small = Chains<Int>.new()
  expect bytes_to_add(edit from_shrunk, shrunk) == bytes_to_add(edit from_small, small)
  expect from_shrunk.size == 50 and from_shrunk.total(0) == 50
}
