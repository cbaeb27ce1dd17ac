// Lemmas about following links from key to key. The first few carry what's proved of nodes over to
// their keys, and the rest are about runs.

part of chains

// No key has two predecessors or two successors, and the two directions agree.
pub proof fn is_one_to_one<K: Key + Copy + Owned>(chains: Chains<K>, a: K, b: K) {
  about chains.successor(a), chains.predecessor(b)
  claim (chains.successor(a) == b) == (chains.predecessor(b) == a)

  if chains.ids.get(a) is some(a_id) and chains.ids.get(b) is some(b_id) {
    links.is_one_to_one(chains.links, a_id, b_id)
  }
}

proof fn follows_its_node<K: Key + Copy + Owned>(chains: Chains<K>, key: K, steps: Int) {
  about chains.follow(key, steps)
  claim if chains.ids.get(key) is some(id) {
    chains.follow(key, steps) == chains.key_at(chains.links.follow(id, steps))
      and if chains.links.follow(id, steps) is some(found) {
        chains.links.has(found) and chains.ids.get(chains.keys[found - 1]) == found
      }
  } else {
    chains.follow(key, steps) == if steps == 0 { some(key) } else { none }
  }

  decreases if steps < 0 { -steps } else { steps }

  if steps > 0 { follows_its_node(chains, key, steps - 1) }
  if steps < 0 { follows_its_node(chains, key, steps + 1) }
}

proof fn connected_as_its_node<K: Key + Copy + Owned>(chains: Chains<K>, a: K, b: K) {
  about chains.are_connected(a, b)
  claim chains.are_connected(a, b)
    == (a == b
      or (chains.ids.get(a) is some(a_id)
        and chains.ids.get(b) is some(b_id)
        and chains.links.are_connected(a_id, b_id)))

  prove chains.follow(a, 0) == a
  if chains.ids.get(a) is some(a_id) and chains.ids.get(b) is some(b_id) {
    links.connected_by_links(chains.links, a_id, b_id)
  }
}

proof fn loops_as_its_node<K: Key + Copy + Owned>(chains: Chains<K>, key: K) {
  about chains.is_on_loop(key)
  claim chains.is_on_loop(key) == (chains.ids.get(key) is some(id) and chains.links.is_on_loop(id))

  if chains.ids.get(key) is some(id) { links.closed_by_links(chains.links, id) }
}

// Where loops are refused, following links never leads back to the start.
pub proof fn refused_loops_never_form<K: Key + Copy + Owned>(chains: Chains<K>, key: K) {
  require chains.loops is :refuse
  claim not chains.is_on_loop(key)
}

proof fn same_links_connect_alike<K: Key + Copy + Owned>(
  was: Chains<K>,
  now: Chains<K>,
  a: K,
  b: K,
) {
  require every key: K {
    now.successor(key) == was.successor(key) and now.predecessor(key) == was.predecessor(key)
  }

  claim now.are_connected(a, b) == was.are_connected(a, b)
}

proof fn walks_add_up<K: Key + Copy + Owned>(
  chains: Chains<K>,
  start: K,
  steps: Int,
  stop: K,
  more: Int,
) {
  require chains.follow(start, steps) == stop
  claim chains.follow(stop, more) == chains.follow(start, steps + more)
  decreases if more < 0 { -more } else { more }

  if more > 0 { walks_add_up(chains, start, steps, stop, more - 1) }
  if more < 0 { walks_add_up(chains, start, steps, stop, more + 1) }
}

// If a run's last key leads to its first, its chain has no other keys.
proof fn run_fills_its_loop<K: Key + Copy + Owned>(
  chains: Chains<K>,
  first: K,
  last: K,
  span: Int,
) {
  require span <= Int.max_value(), chains.spans(first, last, span), chains.successor(last) == first
  claim every key: K {
    chains.are_connected(first, key) == chains.is_in_run(first, last, key)
  }

  prove every steps: Int {
    any within in 0..=span { chains.follow(first, within) == chains.follow(first, steps) }
  } by {
    walk_stays_in_loop(chains, first, last, span, steps)
  }
}

proof fn walk_stays_in_loop<K: Key + Copy + Owned>(
  chains: Chains<K>,
  first: K,
  last: K,
  span: Int,
  steps: Int,
) {
  require span >= 0, chains.follow(first, span) == last, chains.successor(last) == first
  claim any within in 0..=span { chains.follow(first, within) == chains.follow(first, steps) }
  decreases if steps < 0 { span + 1 - steps } else { steps }

  if steps > span {
    walks_add_up(chains, first, span + 1, first, steps - span - 1)
    walk_stays_in_loop(chains, first, last, span, steps - span - 1)
  }

  if steps < 0 {
    walks_add_up(chains, first, span + 1, first, steps)
    walk_stays_in_loop(chains, first, last, span, steps + span + 1)
  }
}

// Whether `now` is `was` without the links on either side of a run.
spec fn is_cut_around<K: Key + Copy + Owned>(
  was: Chains<K>,
  now: Chains<K>,
  first: K,
  last: K,
) -> Bool {
  every key: K {
    now.successor(key)
      == if key == last or was.successor(key) == first { none } else { was.successor(key) }
  }
}

// Cutting on both sides of a run leaves a chain of just its keys.
proof fn run_is_cut_loose<K: Key + Copy + Owned>(
  was: Chains<K>,
  now: Chains<K>,
  first: K,
  last: K,
  span: Int,
) {
  require span <= Int.max_value(),
    was.spans(first, last, span),
    is_cut_around(was, now, first, last)
  claim every key: K {
    now.are_connected(first, key) == was.is_in_run(first, last, key)
  }

  claim now.are_connected(first, first)
    and now.are_connected(first, last)
    and now.predecessor(first) is none
  claim every key: K {
    if now.are_connected(first, key) and key != first {
      now.predecessor(key) == was.predecessor(key)
    }
  }

  claim every key: K {
    if now.are_connected(first, key) and key != last { was.successor(key) != first }
  }

  prove every steps: Int {
    now.follow(first, steps) == if 0 <= steps <= span { was.follow(first, steps) } else { none }
  } by {
    walk_stays_in_run(was, now, first, last, span, steps)
  }
}

proof fn walk_stays_in_run<K: Key + Copy + Owned>(
  was: Chains<K>,
  now: Chains<K>,
  first: K,
  last: K,
  span: Int,
  steps: Int,
) {
  require was.spans(first, last, span), is_cut_around(was, now, first, last)
  claim now.follow(first, steps) == if 0 <= steps <= span { was.follow(first, steps) } else { none }
  decreases if steps < 0 { -steps } else { steps }

  if steps > 0 { walk_stays_in_run(was, now, first, last, span, steps - 1) }
  if steps < 0 { walk_stays_in_run(was, now, first, last, span, steps + 1) }

  // A walk that came back to `first` would have reached `last` sooner.
  if 0 < steps <= span and was.follow(first, steps) == first {
    walks_add_up(was, first, steps, first, span - steps)
  }
}
