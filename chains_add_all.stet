// The steps of `add_all`, in order. Every check comes before the first link is made, so a refusal
// has nothing to undo.

part of chains

// The other container's links that this one doesn't have. Fails if any of its links clashes.
fn Chains.new_links(self, other: Chains<K>) -> Map<K, K> fails LinkError<K> | WeightError<K> {
  claim never panics except ["deep recursion"]
  claim terminates
  claim fails == @clashes_anywhere(other)
  claim if succeeds { @lists_new_links(other, result) }
  claim if fails :has_successor(link) { @names_successor(other, link) }
  claim if fails :has_predecessor(link) { @names_predecessor(other, link) }
  claim if fails :has_weight(link, existing) { @names_weight(other, link, existing) }
  claim succeeds or fails :has_successor(_) or fails :has_predecessor(_) or fails :has_weight(_, _)

  var new = Map<K, K>()
  successors = other.successors()
  for from, to in successors {
    invariant every key, next in new {
      successors.get(key) == next and @successor(key) is none and not _rest.has(key)
    }

    invariant every key, _ in successors {
      _rest.has(key) or (not @clashes_with(other, key) and new.has(key) == @lacks_link(other, key))
    }

    prove other.successor(from) == to
    prove @clashes_anywhere(other) or not @clashes_with(other, from)
    if @is_new_link(from, to) {
      new[from] = to
    } else if @link_weight(from) != other.link_weight(from) {
      fail WeightError<K>.has_weight(Link { from, to }, @link_weight(from))
    }
  }

  new
}

fn Chains.link_weight(self, from: K) -> Int {
  proved require @successor(from) is not none
  claim never panics
  claim result == @weight_from(from)

  @weight(from) else panic("the key has a link")
}

// Fails if these links would close a loop, even if it takes several of them to do so. Each walk
// skips from a new link to the end of the chain that it leads into, and no link is walked twice.
fn Chains.check_loops(self, new: Map<K, K>, other: ProofOnly<Chains<K>>) fails LinkError<K> {
  proved require @loops is :refuse and @lists_new_links(other, new)
  claim never panics
  claim terminates
  claim succeeds
    or (fails :closes_loop(link)
      and new.get(link.from) == link.to
      and @is_on_loop_with(other, link.from))
  claim if succeeds {
    every key: K { not @is_on_loop_with(other, key) }
  }

  var unwalked = copy new
  for from, to in new {
    invariant every key, next in unwalked { new.get(key) == next and _rest.has(key) }
    invariant every key, _ in new { unwalked.has(key) or not @is_on_loop_with(other, key) }

    spec before = unwalked
    var end = copy from
    loop {
      invariant every key, next in unwalked { before.get(key) == next }
      invariant @leads_with(other, from, end) and @successor(end) is none
      invariant end == from or not unwalked.has(from)

      // A walk that comes to a loop stays on it.
      invariant @is_on_loop_with(other, end)
        or every key, _ in new { unwalked.has(key) or not @is_on_loop_with(other, key) }

      // No two links lead into one chain, so the only link that it can come back to is its first.
      invariant unwalked.has(end) or not before.has(end)
      invariant every _, next in unwalked {
        later = @end_of(next)
        later == from or not before.has(later) or (unwalked.has(later) and later != end)
      }

      decreases unwalked.size

      spec key = end
      proof loop_needs_new_link(self, other, key)
      next = unwalked.swap_remove(end) else break
      end = @last(next) else panic("loops are refused")
      proof skip_is_a_walk(self, other, new, from, key, end)
      if end == from { fail :closes_loop(Link { from, to }) }
    }
  }

  proof every_loop_has_new_link(self, other)
}

// What these links weigh together. This container has all of them.
inline fn Chains.weight_of_links(self, chosen: Map<K, K>) -> Int {
  spec sources = chosen.keys()
  proved require every from, _ in chosen { @successor(from) is not none }
  proved require every key: K { @weight_from(key) >= 0 }
  proved require sources.sum(from => @weight_from(from)) <= max_total_weight
  claim never panics
  claim result == sources.sum(from => @weight_from(from))

  var weight = 0
  for at in 0..chosen.size {
    invariant weight == sources[..at].sum(from => @weight_from(from))

    weight += @link_weight(chosen.key_at(at))
  }

  weight
}

// Makes links that have been checked, with the weights that they have in the other container.
fn Chains.link_each(edit self, new: Map<K, K>, other: Chains<K>) {
  spec was = old self
  spec sources = new.keys()
  proved require @lists_new_links(other, new)
  proved require @loops is :track or every key: K { not @is_on_loop_with(other, key) }
  proved require @sum_of_weights() + sources.sum(from => other.weight_from(from))
    <= max_total_weight
  claim never panics except [too_many_keys, out_of_room, "deep recursion"]
  claim terminates
  claim before too_many_keys() { was.key_count_with(other) >= 1 << 32 }
  claim @has_added(was, other, sources)
  claim if new.is_empty() { identical(self, was) }

  for at in 0..new.size {
    invariant @has_added(was, other, sources[..at]) and (at > 0 or identical(self, was))

    from = new.key_at(at)
    to = new.value_at(at)
    proof link_may_be_added(self, was, other, new, at)
    @link_weighted(from, to, other.link_weight(from)) catch _ { panic("the links were checked") }
  }
}
