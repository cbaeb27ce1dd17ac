// Facts about links. The public ones are for callers' proofs, and the rest carry what's proved of
// ids over to their keys.

part of chains

spec fn id_in<K: Key + Copy + Owned>(keys: Map<K, ()>, key: K) -> Id? {
  opaque

  Id(try keys.position(key))
}

spec fn key_in<K: Key + Copy + Owned>(keys: Map<K, ()>, id: Id?) -> K? {
  opaque

  (try keys.entry_list().get(try id)).key
}

spec fn next_key<K: Key + Copy + Owned>(keys: Map<K, ()>, seating: Seating, key: K) -> K? {
  key_in(keys, seating.next(try id_in(keys, key)))
}

proof fn key_has_its_id<K: Key + Copy + Owned>(keys: Map<K, ()>, key: K) {
  about id_in(keys, key)
  claim (id_in(keys, key) is not none) == keys.has(key)
  claim if id_in(keys, key) is some(id) {
    id < keys.size and key_in(keys, id) == key and keys.entry_list()[id].key == key
  }
}

proof fn id_has_its_key<K: Key + Copy + Owned>(keys: Map<K, ()>, id: Id?) {
  about key_in(keys, id)
  claim (key_in(keys, id) is not none) == (id is some(number) and number < keys.size)
  claim if key_in(keys, id) is some(key) { id_in(keys, key) == id }
}

// No key has two predecessors or two successors, and the two directions agree.
pub proof fn is_one_to_one<K: Key + Copy + Owned>(chains: Chains<K>, a: K, b: K) {
  about chains.successor(a), chains.predecessor(b)
  claim (chains.successor(a) == b) == (chains.predecessor(b) == a)
}

proof fn follows_its_id<K: Key + Copy + Owned>(chains: Chains<K>, key: K, steps: Int) {
  about chains.follow(key, steps)
  claim chains.follow(key, steps)
    == if id_in(chains.keys, key) is some(id) {
      key_in(chains.keys, chains.links.seating.jump(id, steps))
    } else if steps == 0 {
      some(key)
    } else {
      none
    }

  claim if id_in(chains.keys, key) is some(id)
      and chains.links.seating.jump(id, steps) is some(to) {
    to < chains.keys.size
  }

  decreases if steps < 0 { -steps } else { steps }

  if steps > 0 { follows_its_id(chains, key, steps - 1) }
  if steps < 0 { follows_its_id(chains, key, steps + 1) }
  if id_in(chains.keys, key) is some(id) { model.jumps_by_links(chains.links.seating, id, steps) }
}

// The distance between two keys by their seats, where a key that has none is a chain of one.
spec fn Chains.seat_distance(self, from: K, to: K) -> Int? {
  if id_in(@keys, from) is some(a) and id_in(@keys, to) is some(b) {
    return @links.seating.distance(a, b)
  }

  if from == to { 0 } else { none }
}

spec fn Chains.seat(self, key: K) -> model.Seat {
  if id_in(@keys, key) is some(id) { @links.seating.seat(id) } else { model.no_seat() }
}

// That's a walk which ends there. No other does, except by going round a loop.
proof fn distance_is_a_walk<K: Key + Copy + Owned>(chains: Chains<K>, from: K, to: K) {
  spec distance = chains.seat_distance(from, to)
  spec seat = chains.seat(from)
  claim if distance is some(steps) {
    chains.follow(from, steps) == to
      and -(1 << 32) < steps < 1 << 32
      and (not seat.is_loop or 0 <= steps < seat.keys.size)
  }

  claim every steps: Int {
    if chains.follow(from, steps) == to {
      distance == steps
        or (distance is not none and seat.is_loop and not 0 <= steps < seat.keys.size)
    }
  } by {
    if id_in(chains.keys, from) is some(a) and id_in(chains.keys, to) is some(b) {
      model.distance_is_a_jump(chains.links.seating, a, b, steps)
    }
  }

  if id_in(chains.keys, from) is some(a) and id_in(chains.keys, to) is some(b) {
    model.distance_is_a_jump(chains.links.seating, a, b, distance else 0)
  }
}

proof fn connects_as_its_seat<K: Key + Copy + Owned>(chains: Chains<K>, a: K, b: K) {
  about chains.are_connected(a, b)
  claim chains.are_connected(a, b) == (chains.seat_distance(a, b) is not none)

  distance_is_a_walk(chains, a, b)
}

// Both keys of a link are in a chain, or neither is.
proof fn neighbors_are_connected<K: Key + Copy + Owned>(chains: Chains<K>, key: K, from: K, to: K) {
  require chains.successor(from) == to
  claim chains.are_connected(key, from) == chains.are_connected(key, to)
  claim chains.predecessor(to) == from

  if id_in(chains.keys, from) is some(a) and id_in(chains.keys, to) is some(b) {
    model.is_one_to_one(chains.links.seating, a, b)
  }
}

proof fn loops_as_its_seat<K: Key + Copy + Owned>(chains: Chains<K>, key: K) {
  about chains.is_on_loop(key)
  claim chains.is_on_loop(key) == chains.seat(key).is_loop
  claim if chains.seat(key).is_loop { chains.follow(key, chains.seat(key).keys.size) == key }

  distance_is_a_walk(chains, key, key)
  if id_in(chains.keys, key) is some(id) {
    model.distance_is_a_jump(chains.links.seating, id, id, chains.links.seating.length(id))
    model.chains_fit(chains.links.seating, id, id)
    if chains.seat(key).is_loop { prove chains.follow(key, chains.seat(key).keys.size) == key }
  }
}

// Where loops are refused, following links never leads back to the start.
pub proof fn refused_loops_never_form<K: Key + Copy + Owned>(chains: Chains<K>, key: K) {
  require chains.loops is :refuse
  claim not chains.is_on_loop(key)
}

// No code can see a hash table, so a refused link leaves nothing to tell. This is apart from
// `link`'s claims, since a proof that rests on it can't show that a call never panics.
pub proof fn unchanged_is_identical<K: Key + Copy + Owned>(was: Chains<K>, now: Chains<K>) {
  require now.is_unchanged(was)
  claim identical(now, was)

  maps_go_by_entries()
}

// A chain's tree is low: each level of branches takes 32 times as many keys.
pub proof fn height_is_logarithmic<K: Key + Copy + Owned>(chains: Chains<K>, key: K) {
  claim 0 <= chains.height(key) <= 6 and 1 << (5 * chains.height(key)) <= chains.length(key)

  if id_in(chains.keys, key) is some(id) { links.chain_is_low(chains.links, id) }
}

// `size` is the number of keys that have a successor.
pub proof fn size_counts_the_links<K: Key + Copy + Owned>(
  chains: Chains<K>,
  successors: Map<K, K>,
) {
  require every key: K { successors.has(key) == (chains.successor(key) is not none) }
  claim chains.size == successors.size

  ids = chains.links.seating.sources(chains.keys.size)
  model.counts_its_links(chains.links.seating, chains.keys.size)
  sources = ids.map(id => key_in(chains.keys, id))
  prove every entry in successors.entry_list() { sources.has(entry.key) } by {
    if id_in(chains.keys, entry.key) is some(id) { prove ids.has(id) }
  }

  pigeonhole(successors.entry_list(), entry => some(entry.key), sources)
  found = successors.entry_list().map(entry => id_in(chains.keys, entry.key))

  pigeonhole(ids, id => some(id), found)
}

proof fn runs_as_its_seat<K: Key + Copy + Owned>(chains: Chains<K>, first: K, last: K) {
  about chains.is_run(first, last)
  claim chains.is_run(first, last)
    == (chains.seat_distance(first, last) is some(steps) and steps >= 0)

  distance_is_a_walk(chains, first, last)
}

proof fn is_in_run_by_its_seat<K: Key + Copy + Owned>(
  chains: Chains<K>,
  first: K,
  last: K,
  key: K,
) {
  about chains.is_in_run(first, last, key)
  claim if chains.seat_distance(first, last) is some(span) and span >= 0 {
    chains.is_in_run(first, last, key)
      == (chains.seat_distance(first, key) is some(steps) and 0 <= steps <= span)
  }

  distance_is_a_walk(chains, first, last)
  distance_is_a_walk(chains, first, key)
}

// What a key's seat says of the walks from it, and from the start of its chain.
proof fn ends_are_known<K: Key + Copy + Owned>(chains: Chains<K>, key: K) {
  spec seat = chains.seat(key)
  spec length = max(seat.keys.size, 1)
  claim 0 <= seat.position < length < 1 << 32
  claim if seat.is_loop {
    every fewer in 1..length { chains.follow(key, fewer) != key }
  }

  claim if not seat.is_loop {
    chains.follow(key, -seat.position) is not none
      and chains.follow(key, -seat.position - 1) is none
  }

  claim if not seat.is_loop and key_in(chains.keys, seat.keys.first()) is some(end) {
    chains.are_connected(key, end) and chains.predecessor(end) is none
  }

  claim if not seat.is_loop and key_in(chains.keys, seat.keys.last()) is some(end) {
    chains.are_connected(key, end) and chains.successor(end) is none
  }

  claim every member in seat.keys { member < chains.keys.size }
  claim every start: K {
    if chains.are_connected(key, start) and chains.predecessor(start) is none {
      chains.follow(start, length - 1) is not none and chains.follow(start, length) is none
    }
  } by {
    if id_in(chains.keys, key) is some(id) and id_in(chains.keys, start) is some(other) {
      model.chains_are_apart(chains.links.seating, id, other)
      unfold chains.links.seating.jump(other, length - 1)
    }
  }

  distance_is_a_walk(chains, key, key)
  if id_in(chains.keys, key) is some(id) { model.knows_its_seat(chains.links.seating, id) }
}

// Whether this has the keys that the seating lists from this id.
spec fn Chains.lists(self, chain: Chain<K>, id: Id) -> Bool {
  ids = @links.seating.listing(id)
  chain.is_loop == @links.seating.is_loop(id)
    and chain.keys.size == ids.size
    and every at, key in chain.keys { key_in(@keys, ids[at]) == key }
}

proof fn listing_is_a_chain<K: Key + Copy + Owned>(chains: Chains<K>, chain: Chain<K>, id: Id) {
  spec seating = chains.links.seating

  require id < chains.keys.size and chains.lists(chain, id)

  claim chains.is_chain(chain) and chains.has_link(chain.keys[0])
  claim key_in(chains.keys, id) == chain.keys[if chain.is_loop { 0 } else { seating.position(id) }]

  model.knows_its_seat(seating, id)
  ids = seating.listing(id)
  prove every at, key in chain.keys { id_in(chains.keys, key) == ids[at] }
}

proof fn starts_list_everything<K: Key + Copy + Owned>(
  chains: Chains<K>,
  starts: [Id],
  all: [Chain<K>],
) {
  spec seating = chains.links.seating

  require places.are_distinct(starts) and all.size == starts.size
  require every id: Id {
    starts.has(id) == (id < chains.keys.size and seating.position(id) == 0)
  }

  require every index, chain in all { chains.lists(chain, starts[index]) }

  claim every chain in all { chains.is_chain(chain) and chains.has_link(chain.keys[0]) }
  claim every key: K {
    if chains.has_link(key) {
      any chain in all { chain.keys.has(key) }
    }
  }

  claim every later in 0..all.size {
    every earlier in 0..later {
      not chains.are_connected(all[earlier].keys[0], all[later].keys[0])
    }
  }

  prove every index, chain in all {
    chains.is_chain(chain)
      and chains.has_link(chain.keys[0])
      and id_in(chains.keys, chain.keys[0]) == starts[index]
      and seating.chain(starts[index]).first() == starts[index]
  } by {
    prove starts.has(starts[index])
    listing_is_a_chain(chains, chain, starts[index])
    model.knows_its_seat(seating, starts[index])
  }

  prove every key: K {
    if chains.has_link(key) {
      any chain in all { chain.keys.has(key) }
    }
  } by {
    if id_in(chains.keys, key) is some(id) {
      model.knows_its_seat(seating, id)
      prove starts.has(seating.chain(id)[0])
      if starts.find(seating.chain(id)[0]) is some(index) {
        prove all[index].keys[seating.position(id)] == key
      }
    }
  }
}

// Whether a table and a seating, part way through a change, still have the links that these had.
spec fn has_same_links<K: Key + Copy + Owned>(
  was: Chains<K>,
  keys: Map<K, ()>,
  seating: Seating,
) -> Bool {
  every key: K { next_key(keys, seating, key) == was.successor(key) }
}

// Whether they also have the same ids, and any keys that are new have no links.
spec fn only_adds_keys<K: Key + Copy + Owned>(
  was: Chains<K>,
  keys: Map<K, ()>,
  seating: Seating,
) -> Bool {
  has_same_links(was, keys, seating)
    and (every key: K {
      not was.keys.has(key) or id_in(keys, key) == id_in(was.keys, key)
    })
    and every id: Id {
      if id < was.keys.size {
        seating.seat(id) == was.links.seating.seat(id)
      } else {
        id >= keys.size or seating.is_unlinked(id)
      }
    }
}

// Adding keys that have no links changes no distance.
proof fn distance_is_kept<K: Key + Copy + Owned>(
  was: Chains<K>,
  keys: Map<K, ()>,
  added: Links,
  from: K,
  to: K,
) {
  require added.is_whole()
    and added.key_count() == keys.size
    and only_adds_keys(was, keys, added.seating)
  require keys.has(from) and keys.has(to)
  claim id_in(keys, from) is some(a)
    and id_in(keys, to) is some(b)
    and added.seating.distance(a, b) == was.seat_distance(from, to)

  if id_in(keys, from) is some(a) and id_in(keys, to) is some(b) {
    prove key_in(was.keys, a) == if was.keys.has(from) { some(from) } else { none }
    prove key_in(was.keys, b) == if was.keys.has(to) { some(to) } else { none }
    model.chains_are_apart(added.seating, a, b)
    model.knows_its_seat(added.seating, a)
  }
}

proof fn link_is_judged<K: Key + Copy + Owned>(
  was: Chains<K>,
  keys: Map<K, ()>,
  added: Links,
  from: K,
  to: K,
) {
  require added.is_whole()
    and added.key_count() == keys.size
    and only_adds_keys(was, keys, added.seating)
  require keys.has(from) and keys.has(to)
  claim id_in(keys, from) is some(a)
    and id_in(keys, to) is some(b)
    and added.seating.are_free(a, b)
      == (was.successor(from) is none and was.predecessor(to) is none)
    and added.seating.are_together(a, b) == was.are_connected(from, to)

  distance_is_kept(was, keys, added, from, to)
  if id_in(keys, to) is some(b) {
    prove key_in(was.keys, b) == if was.keys.has(to) { some(to) } else { none }
    model.knows_its_seat(added.seating, b)
  }
}

proof fn same_entries_link_alike<K: Key + Copy + Owned>(
  was: Chains<K>,
  now: Chains<K>,
  from: K,
  to: K,
) {
  require now.is_unchanged(was)
  claim every key: K {
    now.successor(key) == was.successor(key) and now.predecessor(key) == was.predecessor(key)
  }

  claim now.are_connected(from, to) == was.are_connected(from, to) and now.has_weights_of(was)

  prove every key: K { id_in(now.keys, key) == id_in(was.keys, key) }
}

spec fn Chains.names_run(self, first: K, last: K, run: Run) -> Bool {
  @links.has_run(run)
    and id_in(@keys, first) == run.start.id
    and id_in(@keys, last) == @links.last_of(run)
}

proof fn anchor_is_judged<K: Key + Copy + Owned>(
  was: Chains<K>,
  keys: Map<K, ()>,
  added: Links,
  anchor: K,
  first: K,
  last: K,
  run: Run,
) {
  require added.is_whole()
    and added.key_count() == keys.size
    and only_adds_keys(was, keys, added.seating)
  require added.has_run(run) and keys.has(anchor)
  require id_in(keys, first) == run.start.id and id_in(keys, last) == added.last_of(run)
  claim id_in(keys, anchor) is some(id)
    and added.seating.is_in_run(run.start.id, run.length, id) == was.is_in_run(first, last, anchor)

  distance_is_kept(was, keys, added, first, last)
}

proof fn reversed_run_has_its_links<K: Key + Copy + Owned>(
  was: Chains<K>,
  now: Chains<K>,
  first: K,
  last: K,
  run: Run,
) {
  require was.names_run(first, last, run) and identical(now.keys, was.keys)
  require now.links.seating.has_reversed_run(
    was.links.seating,
    run.start.id,
    was.links.last_of(run),
    run.length,
  )
  claim every key: K {
    now.successor(key)
      == if key == first and was.successor(last) != first {
        was.successor(last)
      } else if was.is_in_run(first, last, key) {
        was.predecessor(key)
      } else if was.successor(key) == first {
        some(last)
      } else {
        was.successor(key)
      }
  }
}

proof fn run_has_left<K: Key + Copy + Owned>(was: Chains<K>, now: Seating, run: Run) {
  require was.links.has_run(run)
  require now.has_taken_out(was.links.seating, run.start.id, was.links.last_of(run))
  claim key_in(was.keys, run.start.id) is some(first)
    and key_in(was.keys, was.links.last_of(run)) is some(last)
    and every key: K {
      next_key(was.keys, now, key) == was.successor_without(first, last, key)
    }
}

spec fn Chains.successor_after_splice(
  self,
  anchor: K,
  first: K,
  last: K,
  is_after: Bool,
  key: K,
) -> K? {
  if is_after {
    if key == anchor { return first }
    return @successor_without(first, last, if key == last { anchor } else { key })
  }

  next = @successor_without(first, last, key)
  if key == last { some(anchor) } else if next == anchor { some(first) } else { next }
}

proof fn run_has_moved<K: Key + Copy + Owned>(
  was: Chains<K>,
  keys: Map<K, ()>,
  added: Seating,
  now: Seating,
  anchor: K,
  first: K,
  last: K,
  is_after: Bool,
) {
  require added.is_sound() and added.seats.size == keys.size and has_same_links(was, keys, added)
  require id_in(keys, first) is some(a)
    and id_in(keys, last) is some(b)
    and id_in(keys, anchor) is some(c)
    and now.has_spliced(added, a, b, c, is_after)
  claim every key: K {
    next_key(keys, now, key) == was.successor_after_splice(anchor, first, last, is_after, key)
  } by {
    prove next_key(keys, added, key) == was.successor(key)
    prove next_key(keys, added, last) == was.successor(last)
    prove next_key(keys, added, anchor) == was.successor(anchor)
  }
}

// Whether the links are the same, and only keys that have none were dropped. If that was just the
// newest key, all is as it was before that was added.
spec fn has_forgotten<K: Key + Copy + Owned>(
  had: Map<K, ()>,
  was: Links,
  keys: Map<K, ()>,
  links: Links,
) -> Bool {
  (every key: K {
    next_key(keys, links.seating, key) == next_key(had, was.seating, key)
  })
    and (links.seating.has_no_loops() or not was.seating.has_no_loops())
    and if was.loose_keys().is_empty()
        or (was.loose_keys().size == 1 and was.loose_keys()[0] == had.size - 1) {
          if links.loose_keys().size == was.loose_keys().size {
            identical(keys, had) and identical(links, was)
          } else {
            links.loose_keys().is_empty()
              and was.is_one_key_past(links)
              and keys.entry_list() == had.entry_list()[..max(had.size - 1, 0)]
          }
        } else {
          true
        }
}

// The Map fills the gap as the seating does.
proof fn key_is_forgotten<K: Key + Copy + Owned>(
  had: Map<K, ()>,
  was: Seating,
  keys: Map<K, ()>,
  id: Id,
) {
  spec now = was.without_key(id)

  require was.is_full() and was.is_unlinked(id) and was.seats.size == had.size
  require keys.entry_list()
    == had.entry_list().with_item_at(id, had.entry_list()[had.size - 1])[..had.size - 1]

  claim every key: K { next_key(keys, now, key) == next_key(had, was, key) }
  claim now.has_no_loops() or not was.has_no_loops()

  last = Id(had.size - 1)
  model.knows_its_seat(was, id)
  prove every other: Id {
    other >= last or key_in(keys, other) == key_in(had, if other == id { last } else { other })
  }

  prove every key: K { next_key(keys, now, key) == next_key(had, was, key) } by {
    if id_in(had, key) is some(source) and source != id {
      other = if source == last { id } else { source }
      prove key_in(keys, other) == key and id_in(keys, key) == other
      prove now.next(other) == if was.next(source) == last { some(id) } else { was.next(source) }
    }
  }
}
