// Facts about the links of two containers together, for `add_all`.

part of chains

// Whether this has just the other container's links that are new, and none of them clashes.
spec fn Chains.lists_new_links(self, other: Chains<K>, new: Map<K, K>) -> Bool {
  (every key: K { new.has(key) == @lacks_link(other, key) })
    and every from, to in new { other.successor(from) == to and @predecessor(to) is none }
}

spec fn Chains.leads_with(self, other: Chains<K>, from: K, to: K) -> Bool {
  opaque

  any steps: Steps {
    steps.count >= 0 and @follow_with(other, from, steps.count) == to
  }
}

// The last key of a key's chain.
spec fn Chains.end_of(self, key: K) -> K {
  opaque

  key_in(@keys, @seat(key).keys.last()) else key
}

// Whether each link of this container is in one of the other two.
spec fn Chains.is_within(self, was: Chains<K>, other: Chains<K>) -> Bool {
  every key: K {
    @successor(key) is none or @successor(key) == was.successor_with(other, key)
  }
}

proof fn chain_has_one_end<K: Key + Copy + Owned>(chains: Chains<K>, key: K, end: K) {
  require chains.loops is :refuse
  claim (chains.are_connected(key, end) and chains.successor(end) is none)
    == (end == chains.end_of(key))
  claim if end == chains.end_of(key) { chains.is_run(key, end) and chains.are_connected(end, key) }

  if id_in(chains.keys, key) is some(a) {
    model.knows_its_seat(chains.links.seating, a)
    if id_in(chains.keys, end) is some(b) { model.chains_are_apart(chains.links.seating, a, b) }
  }
}

proof fn chain_has_one_start<K: Key + Copy + Owned>(chains: Chains<K>, a: K, b: K) {
  require chains.loops is :refuse and chains.end_of(a) == chains.end_of(b)
  require chains.predecessor(a) is none and chains.predecessor(b) is none
  claim a == b

  if id_in(chains.keys, a) is some(id) { model.knows_its_seat(chains.links.seating, id) }
}

proof fn walks_add_up<K: Key + Copy + Owned>(
  was: Chains<K>,
  other: Chains<K>,
  key: K,
  steps: Int,
  more: Int,
) {
  require steps >= 0 and more >= 0
  claim was.follow_with(other, key, steps + more)
    == if was.follow_with(other, key, steps) is some(stop) {
      was.follow_with(other, stop, more)
    } else {
      none
    }

  decreases more

  if more > 0 { walks_add_up(was, other, key, steps, more - 1) }
}

proof fn walk_is_kept<K: Key + Copy + Owned>(
  now: Chains<K>,
  was: Chains<K>,
  other: Chains<K>,
  key: K,
  steps: Int,
) {
  require now.is_within(was, other) and steps >= 0
  claim now.follow(key, steps) is none
    or now.follow(key, steps) == was.follow_with(other, key, steps)
  decreases steps

  if steps > 0 { walk_is_kept(now, was, other, key, steps - 1) }
}

proof fn stands_still<K: Key + Copy + Owned>(was: Chains<K>, other: Chains<K>, key: K) {
  claim was.leads_with(other, key, key)
}

proof fn leads_to_its_end<K: Key + Copy + Owned>(
  now: Chains<K>,
  was: Chains<K>,
  other: Chains<K>,
  key: K,
) {
  require now.loops is :refuse and now.is_within(was, other)
  claim was.leads_with(other, key, now.end_of(key))

  end = now.end_of(key)
  chain_has_one_end(now, key, end)
  distance_is_a_walk(now, key, end)
  steps = now.seat_distance(key, end) else 0
  walk_is_kept(now, was, other, key, steps)
}

proof fn walk_goes_on<K: Key + Copy + Owned>(
  was: Chains<K>,
  other: Chains<K>,
  start: K,
  steps: Int,
  stop: K,
  end: K,
) {
  require steps > 0
    and was.follow_with(other, start, steps) == stop
    and was.leads_with(other, stop, end)
  claim was.leads_with(other, start, end) and (start != end or was.is_on_loop_with(other, start))

  prove every more: Steps {
    if more.count >= 0 and was.follow_with(other, stop, more.count) == end {
      was.leads_with(other, start, end) and (start != end or was.is_on_loop_with(other, start))
    }
  } by {
    walks_add_up(was, other, start, steps, more.count)
  }
}

// A walk to one end of a link, and another from its other end, make one walk.
proof fn link_joins_walks<K: Key + Copy + Owned>(
  was: Chains<K>,
  other: Chains<K>,
  start: K,
  from: K,
  to: K,
  end: K,
) {
  require was.leads_with(other, start, from) and was.leads_with(other, to, end)
  require was.successor_with(other, from) == to
  claim was.leads_with(other, start, end)
  claim if start == end { was.is_on_loop_with(other, start) }

  prove every earlier: Steps {
    if earlier.count >= 0 and was.follow_with(other, start, earlier.count) == from {
      was.leads_with(other, start, end) and (start != end or was.is_on_loop_with(other, start))
    }
  } by {
    walk_goes_on(was, other, start, earlier.count + 1, to, end)
  }
}

proof fn walk_stays_on_loop<K: Key + Copy + Owned>(
  was: Chains<K>,
  other: Chains<K>,
  from: K,
  to: K,
) {
  require was.is_on_loop_with(other, from) and was.leads_with(other, from, to)
  claim was.is_on_loop_with(other, to)

  prove every lap: Steps {
    if lap.count > 0 and was.follow_with(other, from, lap.count) == from {
      was.follow_with(other, to, lap.count) == to
    }
  } by {
    prove every steps: Steps {
      if steps.count >= 0 and was.follow_with(other, from, steps.count) == to {
        was.follow_with(other, to, lap.count) == to
      }
    } by {
      walks_add_up(was, other, from, lap.count, steps.count)
      walks_add_up(was, other, from, steps.count, lap.count)
    }
  }
}

proof fn loop_needs_new_link<K: Key + Copy + Owned>(was: Chains<K>, other: Chains<K>, key: K) {
  claim if was.is_on_loop_with(other, key) { was.successor_with(other, key) is not none }

  prove every lap: Steps {
    if lap.count > 0 and was.follow_with(other, key, lap.count) == key {
      was.successor_with(other, key) is not none
    }
  } by {
    walks_add_up(was, other, key, 1, lap.count - 1)
  }
}

// What's known once a walk has taken the new link from `key`, and skipped to the end of its chain.
proof fn skip_is_a_walk<K: Key + Copy + Owned>(
  was: Chains<K>,
  other: Chains<K>,
  new: Map<K, K>,
  start: K,
  key: K,
  end: K,
) {
  require was.loops is :refuse and was.lists_new_links(other, new)
  require was.leads_with(other, start, key) and was.successor(end) is none
  require new.get(key) is some(next) and was.are_connected(next, end)
  claim was.leads_with(other, start, end)
  claim if start == end { was.is_on_loop_with(other, start) }
  claim if was.is_on_loop_with(other, key) { was.is_on_loop_with(other, end) }
  claim every from, to in new { (was.end_of(to) == end) == (from == key) } by {
    if was.end_of(to) == end { chain_has_one_start(was, to, new[key]) }
  }

  next = new[key]
  chain_has_one_end(was, next, end)
  leads_to_its_end(was, was, other, next)
  link_joins_walks(was, other, start, key, next, end)
  stands_still(was, other, key)
  link_joins_walks(was, other, key, key, next, end)
  if was.is_on_loop_with(other, key) { walk_stays_on_loop(was, other, key, end) }
}

proof fn every_loop_has_new_link<K: Key + Copy + Owned>(was: Chains<K>, other: Chains<K>) {
  require was.loops is :refuse
  require every key: K {
    not was.lacks_link(other, key) or not was.is_on_loop_with(other, key)
  }

  claim every key: K { not was.is_on_loop_with(other, key) } by {
    end = was.end_of(key)
    chain_has_one_end(was, key, end)
    leads_to_its_end(was, was, other, key)
    walk_stays_on_loop(was, other, key, end)
    loop_needs_new_link(was, other, end)
  }
}

// Whether the other container's links from these keys were added, and nothing else has changed.
spec fn Chains.has_added(self, was: Chains<K>, other: Chains<K>, sources: [K]) -> Bool {
  @loops == was.loops
    and @sum_of_weights() == was.sum_of_weights() + sources.sum(from => other.weight_from(from))
    and every key: K {
      if sources.has(key) {
        @successor(key) == other.successor(key) and @weight_from(key) == other.weight_from(key)
      } else {
        @successor(key) == was.successor(key) and @weight_from(key) == was.weight_from(key)
      }
    }
}

// The sum over some keys is at most that over more, and the same if there are no others.
proof fn fewer_weigh_less<K: Key + Copy + Owned>(chains: Chains<K>, fewer: [K], more: [K]) {
  require fewer.all_distinct(key => key) and more.all_distinct(key => key)
  require every key in fewer { more.has(key) }
  claim 0 <= fewer.sum(key => chains.weight_from(key)) <= more.sum(key => chains.weight_from(key))
  decreases fewer.size

  if fewer.last() is some(last) and more.find(last) is some(at) {
    fewer_weigh_less(chains, fewer[..fewer.size - 1], more.without(at))
  }
}

proof fn some_weigh_within_limit<K: Key + Copy + Owned>(chains: Chains<K>, sources: [K]) {
  require sources.all_distinct(key => key)
  require every key in sources { chains.successor(key) is not none }
  claim sources.sum(key => chains.weight_from(key)) <= max_total_weight

  all = chains.keys.keys().filter(key => chains.successor(key) is not none)
  prove all.all_distinct(key => key)
  prove every key: K { all.has(key) == (chains.successor(key) is not none) } by {
    prove chains.keys.keys().has(key) == chains.keys.has(key)
  }

  fewer_weigh_less(chains, sources, all)
  sums_every_weight(chains, all)
  links.weight_is_bounded(chains.links, 0)
}

proof fn new_links_add_up<K: Key + Copy + Owned>(was: Chains<K>, other: Chains<K>, new: Map<K, K>) {
  spec sources = was.sources_to_add(other)
  spec gained = new.keys().sum(from => other.weight_from(from))

  require was.lists_new_links(other, new)

  claim new.size == sources.size and gained == sources.sum(from => other.weight_from(from))
  claim 0 <= gained <= max_total_weight and 0 <= was.sum_of_weights() <= max_total_weight
  claim every key: K { other.weight_from(key) >= 0 } by { weights_are_bounded(other, key) }

  pigeonhole(sources, key => key, new.keys())
  pigeonhole(new.keys(), key => key, sources)
  fewer_weigh_less(other, sources, new.keys())
  fewer_weigh_less(other, new.keys(), sources)
  some_weigh_within_limit(other, new.keys())
  links.weight_is_bounded(was.links, 0)
}

proof fn keys_have_links<K: Key + Copy + Owned>(chains: Chains<K>, key: K) {
  claim chains.keys.has(key) == chains.has_link(key)
}

// There's room for each link, if there's room for all of them.
proof fn keys_are_within<K: Key + Copy + Owned>(
  now: Chains<K>,
  was: Chains<K>,
  other: Chains<K>,
  from: K,
  to: K,
) {
  require now.is_within(was, other) and other.successor(from) == to
  claim if now.needs_too_many_keys(from, to) { was.key_count_with(other) >= 1 << 32 }

  prove every key: K {
    was.keys.has(key) or other.keys.has(key) or not now.keys.has(key)
  } by {
    keys_have_links(now, key)
  }

  all = was.keys.keys() + other.keys.keys().filter(key => not was.keys.has(key))
  prove every key: K { all.has(key) == (was.keys.has(key) or other.keys.has(key)) }

  two_more_fit(now.keys, from, to, all)
}

proof fn two_more_fit<K: Key + Copy + Owned>(keys: Map<K, ()>, a: K, b: K, all: [K]) {
  require all.has(a) and all.has(b) and every key: K { all.has(key) or not keys.has(key) }
  claim keys.size + Int(not keys.has(a)) + Int(b != a and not keys.has(b)) <= all.size

  held = keys.keys()
  with_a = if keys.has(a) { held } else { held + [a] }
  with_both = if b == a or keys.has(b) { with_a } else { with_a + [b] }

  // No key is in that list twice, so it has no more keys than `all`.
  if not keys.has(a) { distinct_push(held, a, key => key) }
  if b != a and not keys.has(b) { distinct_push(with_a, b, key => key) }
  pigeonhole(with_both, key => key, all)
}

// Part way through the links that were checked, `link_weighted` has no reason to refuse the next.
proof fn link_may_be_added<K: Key + Copy + Owned>(
  now: Chains<K>,
  was: Chains<K>,
  other: Chains<K>,
  new: Map<K, K>,
  at: Int,
) {
  spec sources = new.keys()
  spec from = sources[at]
  spec to = new[from]

  require 0 <= at < new.size and was.lists_new_links(other, new)
  require now.has_added(was, other, sources[..at])
  require was.loops is :track or every key: K { not was.is_on_loop_with(other, key) }
  require was.sum_of_weights() + sources.sum(key => other.weight_from(key)) <= max_total_weight

  claim now.successor(from) is none and now.predecessor(to) is none and now.weight_from(from) == 0
  claim now.loops is :track or not now.are_connected(from, to)
  claim other.weight_from(from) >= 0 and not now.is_past_limit(from, other.weight_from(from))
  claim if now.needs_too_many_keys(from, to) { was.key_count_with(other) >= 1 << 32 }

  prove now.is_within(was, other)
  prove not sources[..at].has(from)
  if now.predecessor(to) is some(previous) { prove now.successor(previous) == to }
  weights_are_bounded(other, from)
  fewer_weigh_less(other, sources[..at + 1], sources)
  keys_are_within(now, was, other, from, to)
  if now.loops is :refuse and now.are_connected(from, to) {
    chain_has_one_end(now, to, from)
    leads_to_its_end(now, was, other, to)
    stands_still(was, other, from)
    link_joins_walks(was, other, from, from, to, from)
  }
}
