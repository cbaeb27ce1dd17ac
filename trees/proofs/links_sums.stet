// What the weights add up to along a walk, and what each change does to them.

part of links

// The sum of the weights of the links that a jump follows, which is negated if it goes backward.
pub spec fn Links.weight_along(self, id: Id, steps: Int) -> Int {
  decreases if steps < 0 { -steps } else { steps }

  if steps > 0 {
    return @weight_along(id, steps - 1) + @weight_if(@seating.jump(id, steps - 1))
  }

  if steps < 0 {
    return @weight_along(id, steps + 1) - @weight_if(@seating.jump(id, steps))
  }

  0
}

pub spec fn Links.weight_if(self, id: Id?) -> Int {
  if id is some(key) { @weight_of(key) } else { 0 }
}

// The sum of the weights before a position in a key's sequence.
pub spec fn Links.prefix(self, id: Id, position: Int) -> Int {
  opaque

  keys = @seating.chain(id)
  if 0 <= position <= keys.size { sum_in(@carried, keys[..position]) } else { 0 }
}

proof fn prefix_grows(links: Links, id: Id, at: Int) {
  spec keys = links.seating.chain(id)

  require links.is_consistent() and 0 <= at < keys.size

  claim links.prefix(id, at + 1) == links.prefix(id, at) + links.weight_of(keys[at])
  claim 0
    == links.prefix(id, 0)
    <= links.prefix(id, at)
    <= links.prefix(id, at + 1)
    <= max_total_weight

  model.knows_its_seat(links.seating, id)
  part_is_within_whole(links.carried, keys[..at + 1])
}

proof fn prefix_rises(links: Links, id: Id, low: Int, high: Int) {
  require links.is_consistent() and 0 <= low and high <= links.seating.length(id)
  claim low > high or links.prefix(id, low) <= links.prefix(id, high)
  decreases max(high - low, 0)

  if low < high { prefix_rises(links, id, low, high - 1) }
}

// A sum of weights is a difference of marks.
proof fn prefix_is_read(links: Links, id: Id, position: Int) {
  spec keys = links.seating.chain(id)
  spec sum = links.prefix(id, position)

  require links.is_consistent() and links.seating.is_seated(id) and 0 <= position <= keys.size

  claim 0 <= sum <= max_total_weight
    and (links.is_weighted() or sum == 0)
    and links.prefix(id, 0) == 0
  claim if links.is_weighted() and links.home(id).root != empty {
    first = links.nodes.mark(keys[0])
    if position < keys.size {
      sum == links.nodes.mark(keys[position]) -% first
    } else {
      sum == (links.nodes.mark(keys[position - 1]) -% first) + links.weight_of(keys[position - 1])
    }
  }

  decreases position

  chain_is_weighed(links, id)
  prefix_grows(links, id, max(position - 1, 0))
  if position > 0 {
    prefix_is_read(links, id, position - 1)
    weight_is_bounded(links, keys[position - 1])
  }
}

// The steps from a key to a position in its sequence, by way of some laps.
spec fn Links.steps_to(self, id: Id, position: Int, laps: Int) -> Int {
  position - @seating.position(id) + laps * @seating.length(id)
}

proof fn jump_is_known(links: Links, id: Id, position: Int, laps: Int) {
  require 0 <= position < links.seating.length(id) and (laps == 0 or links.seating.is_loop(id))
  claim links.seating.jump(id, links.steps_to(id, position, laps))
    == links.seating.chain(id)[position]
}

// A walk weighs a difference of two prefixes, and the whole for each lap.
proof fn walk_is_known(links: Links, id: Id, position: Int, laps: Int) {
  spec length = links.seating.length(id)
  spec steps = links.steps_to(id, position, laps)

  require links.is_consistent()
    and 0 <= position < length
    and (laps == 0 or links.seating.is_loop(id))

  claim links.weight_along(id, steps)
    == links.prefix(id, position)
      - links.prefix(id, links.seating.position(id))
      + laps * links.prefix(id, length)

  decreases if steps < 0 { -steps } else { steps }

  model.knows_its_seat(links.seating, id)
  prefix_grows(links, id, position)
  if steps > 0 {
    (earlier, fewer) = if position > 0 { (position - 1, laps) } else { (length - 1, laps - 1) }
    prove links.steps_to(id, earlier, fewer) == steps - 1
    walk_is_known(links, id, earlier, fewer)
    jump_is_known(links, id, earlier, fewer)
  } else if steps < 0 {
    (later, more) = if position + 1 < length { (position + 1, laps) } else { (0, laps + 1) }
    walk_is_known(links, id, later, more)
  }
}

// A chain's total is the weight of a walk from its start to its end, or once round it.
pub proof fn total_is_a_walk(links: Links, id: Id, start: Id) {
  spec length = links.seating.length(id)

  require links.is_consistent()
    and links.weighs_only_links()
    and links.seating.are_together(id, start)

  claim if links.seating.is_loop(id) {
    links.prefix(id, length) == links.weight_along(start, length)
  }

  claim if links.seating.previous(start) is none {
    links.prefix(id, length) == links.weight_along(start, length - 1)
  }

  model.chains_are_apart(links.seating, id, start)
  model.knows_its_seat(links.seating, id)
  prefix_grows(links, start, length - 1)
  if links.seating.is_loop(id) {
    walk_is_known(links, start, links.seating.position(start), 1)
  } else {
    walk_is_known(links, start, length - 1, 0)
  }
}

// A count of steps, which may be too large for an Int when a budget goes round a long loop.
pub spec data Steps { count: Int }

// Whether a budget pays for this many steps to `end`, and what's left doesn't pay for another.
pub spec fn Links.spends(self, id: Id, budget: Int, steps: Steps, end: Id, left: Int) -> Bool {
  opaque

  @seating.jump(id, steps.count) == end
    and left == budget - @weight_along(id, steps.count)
    and if budget >= 0 {
      steps.count >= 0 and left >= 0 and (@seating.next(end) is none or @weight_of(end) > left)
    } else {
      previous = @seating.previous(end)
      steps.count <= 0 and left <= 0 and (previous is none or @weight_if(previous) > -left)
    }
}

pub spec fn Links.reaches(self, id: Id, budget: Int, end: Id, left: Int) -> Bool {
  any steps: Steps { @spends(id, budget, steps, end, left) }
}

spec fn Links.stops_at(self, id: Id, goal: Int, is_backward: Bool, position: Int) -> Bool {
  (count, limit) = if is_backward { (position, goal - 1) } else { (position + 1, goal) }
  0 <= count <= @seating.length(id)
    and (count == 0 or @prefix(id, count - 1) <= limit)
    and (count == @seating.length(id) or @prefix(id, count) > limit)
}

proof fn open_walk_stops(links: Links, id: Id, budget: Int, position: Int) {
  spec keys = links.seating.chain(id)
  spec from = links.seating.position(id)
  spec total = links.prefix(id, keys.size)
  spec left = budget - (links.prefix(id, position) - links.prefix(id, from))

  require links.is_consistent() and links.seating.is_seated(id) and not links.seating.is_loop(id)
  require links.stops_at(
    id,
    links.prefix(id, from) + max(-total, min(budget, total)),
    budget < 0,
    position,
  )

  claim 0 <= position < keys.size and links.reaches(id, budget, keys[position], left)
  claim if budget < 0 { budget <= left <= 0 } else { 0 <= left <= budget }

  model.knows_its_seat(links.seating, id)
  prefix_grows(links, id, from)
  prefix_rises(links, id, from, keys.size)
  if budget < 0 { prefix_rises(links, id, from, position - 1) }

  prefix_grows(links, id, position)
  prefix_rises(links, id, position + 1, keys.size)
  if position > 0 { prefix_grows(links, id, position - 1) }
  walk_is_known(links, id, position, 0)
  prove links.spends(id, budget, Steps { count: position - from }, keys[position], left)
}

proof fn laps_are_dropped(start: Int, budget: Int, total: Int, goal: Int) {
  spec rest = (start + budget % total).floor_mod(total)
  spec laps = (start + budget - Int(budget < 0)).floor_div(total)

  require 0 <= start <= total
    and total > 0
    and goal == if budget < 0 and rest == 0 { total } else { rest }

  claim goal == start + budget - laps * total
  claim if budget < 0 { 0 < goal <= total and laps <= 0 } else { 0 <= goal < total and laps >= 0 }
}

proof fn loop_walk_stops(links: Links, id: Id, budget: Int, position: Int, laps: Int, goal: Int) {
  spec keys = links.seating.chain(id)
  spec from = links.seating.position(id)
  spec total = links.prefix(id, keys.size)
  spec at = if position == keys.size { 0 } else { position }

  require links.is_consistent() and links.seating.is_seated(id) and links.seating.is_loop(id)
  require goal == links.prefix(id, from) + budget - laps * total
    and links.stops_at(id, goal, budget < 0, position)
  require if budget < 0 { 0 < goal <= total and laps <= 0 } else { 0 <= goal < total and laps >= 0 }

  claim 0 <= position <= keys.size and position % keys.size == at
  claim links.reaches(id, budget, keys[at], goal - links.prefix(id, position))

  model.knows_its_seat(links.seating, id)
  prefix_grows(links, id, from)
  all_laps = laps + Int(position == keys.size)
  steps = links.steps_to(id, at, all_laps)
  walk_is_known(links, id, at, all_laps)
  if budget < 0 {
    prefix_rises(links, id, from, position - 1)
    prefix_grows(links, id, position - 1)
  } else {
    prefix_rises(links, id, position + 1, from)
  }

  prove links.spends(
    id,
    budget,
    Steps { count: steps },
    keys[at],
    goal - links.prefix(id, position),
  )
}

pub spec fn Links.gap_of(self, first: Id, last: Id) -> Gap {
  Gap { before: @seating.previous(first), last, after: @seating.next(last) }
}

spec fn Links.has_gap(self, gap: Gap) -> Bool {
  gap.last < @key_count() and (gap.before else gap.last) < @key_count()
}

// What a key carries once a run has been taken out, and its gap closed.
pub spec fn Links.weight_beside(self, gap: Gap, id: Id) -> Int {
  if id == gap.last { return 0 }
  if id != gap.before { return @weight_of(id) }
  if gap.after is none { 0 } else { @weight_of(id) + @weight_of(gap.last) }
}

pub spec fn Links.weight_after_splice(self, gap: Gap, anchor: Id, is_after: Bool, id: Id) -> Int {
  if (if is_after { gap.before } else { gap.after }) == anchor { return @weight_of(id) }
  if is_after and id == anchor { return 0 }
  @weight_beside(gap, if is_after and id == gap.last { anchor } else { id })
}

pub spec fn Links.has_weighed_gap(self, was: Links, first: Id, last: Id) -> Bool {
  opaque

  every id: Id {
    @weight_of(id) == was.weight_beside(was.gap_of(first, last), id)
  }
}

pub spec fn Links.has_weighed_splice(
  self,
  was: Links,
  first: Id,
  last: Id,
  anchor: Id,
  is_after: Bool,
) -> Bool {
  opaque

  every id: Id {
    @weight_of(id) == was.weight_after_splice(was.gap_of(first, last), anchor, is_after, id)
  }
}

pub spec fn Links.has_weighed_reversal(self, was: Links, id: Id) -> Bool {
  opaque

  every other: Id {
    @weight_of(other) == was.weight_if(
      if was.seating.are_together(id, other) { was.seating.previous(other) } else { some(other) }
    )
  }
}

// The key whose weight another carries once a run has been reversed.
pub spec fn Links.source_of(self, first: Id, last: Id, length: Int, id: Id) -> Id? {
  if id == first { return last }
  if @seating.is_in_run(first, length, id) { @seating.previous(id) } else { id }
}

pub spec fn Links.has_weighed_run(self, was: Links, first: Id, last: Id, length: Int) -> Bool {
  opaque

  every id: Id {
    @weight_of(id) == was.weight_if(was.source_of(first, last, length, id))
  }
}

// Links that are added or renumbered, and weights that stay with their keys, leave none astray.
pub proof fn links_keep_their_weights(was: Links, now: Links) {
  require was.weighs_only_links()
  require every id: Id {
    now.weight_of(id) == 0
      or now.seating.next(id) is not none
      or (now.weight_of(id) == was.weight_of(id) and was.seating.next(id) is none)
  }

  claim now.weighs_only_links()
}

proof fn gap_is_weighed(was: Links, now: Links, first: Id, last: Id) {
  require was.is_whole()
    and was.weighs_only_links()
    and now.seating.has_taken_out(was.seating, first, last)
  require if was.is_weighted() {
    now.has_weighed_gap(was, first, last)
  } else {
    now.has_weights_of(was)
  }

  claim now.has_weighed_gap(was, first, last) and now.weighs_only_links()
}

proof fn splice_is_weighed(
  was: Links,
  now: Links,
  first: Id,
  last: Id,
  anchor: Id,
  is_after: Bool,
) {
  require was.is_whole()
    and was.weighs_only_links()
    and now.seating.has_spliced(was.seating, first, last, anchor, is_after)
  require anchor != first and anchor != last
  require if was.is_weighted() {
    now.has_weighed_splice(was, first, last, anchor, is_after)
  } else {
    now.has_weights_of(was)
  }

  claim now.has_weighed_splice(was, first, last, anchor, is_after) and now.weighs_only_links()
}

proof fn reversal_is_weighed(was: Links, now: Links, id: Id) {
  spec keys = was.seating.chain(id)

  require was.is_whole()
    and was.weighs_only_links()
    and was.seating.is_seated(id)
    and now.seating.has_reversed(was.seating, id)
  require now.has_turned(was, keys) or (not was.is_weighted() and now.has_weights_of(was))

  claim now.has_weighed_reversal(was, id)
    and now.weighs_only_links()
    and now.total_weight == was.total_weight

  model.knows_its_seat(was.seating, id)
  prove was.is_tabled()

  prove every other: Id {
    now.weight_of(other) == was.weight_if(
      if was.seating.are_together(id, other) { was.seating.previous(other) } else { some(other) }
    )
  } by {
    model.chains_are_apart(was.seating, id, other)
  }
}

// Whether the keys between two positions have been turned, and then all of them if the run wraps.
spec fn Links.has_turned_by(
  self,
  was: Links,
  swapped: Links,
  inner: Links,
  keys: [Id],
  low: Int,
  high: Int,
  wraps: Bool,
) -> Bool {
  0 <= low <= high <= keys.size
    and swapped.total_weight == was.total_weight
    and (if wraps and 0 < low < high {
      swapped.has_swapped(was, keys[low - 1], keys[high - 1])
    } else {
      swapped.has_weights_of(was)
    })
    and inner.has_turned(swapped, keys[low..high])
    and if wraps {
      @has_turned(inner, keys[..low] + keys[low..high].reversed() + keys[high..])
    } else {
      @has_weights_of(inner)
    }
}

// Where a key's weight came from, by position, once the keys between two positions have been
// turned.
proof fn stretch_is_turned(was: Links, now: Links, keys: [Id], low: Int, high: Int, at: Int) {
  require places.are_distinct(keys) and 0 <= low <= high <= keys.size and 0 <= at < keys.size
  require now.has_turned(was, keys[low..high])
  claim now.weight_of(keys[at]) == was.weight_of(
    keys[if not low <= at < high { at } else if at == low { high - 1 } else { at - 1 }]
  )
}

proof fn key_is_turned(
  was: Links,
  swapped: Links,
  inner: Links,
  now: Links,
  keys: [Id],
  low: Int,
  high: Int,
  wraps: Bool,
  at: Int,
) {
  require places.are_distinct(keys)
    and now.has_turned_by(was, swapped, inner, keys, low, high, wraps)
  require 0 <= at < keys.size and (not wraps or (0 < low and high < keys.size))

  claim now.weight_of(keys[at])
    == was.weight_of(keys[source_position(keys.size, low, high, wraps, at)])

  stretch_is_turned(swapped, inner, keys, low, high, at)
  if wraps {
    whole = keys[..low] + keys[low..high].reversed() + keys[high..]
    place = if low <= at < high { low + high - 1 - at } else { at }
    earlier = if place == 0 { keys.size - 1 } else { place - 1 }
    source = if low <= earlier < high { low + high - 1 - earlier } else { earlier }
    prove whole.size == keys.size and whole[place] == keys[at] and whole[earlier] == keys[source]
    prove now.weight_of(keys[at]) == inner.weight_of(keys[source])
  }
}

// The position whose weight a key carries once a run has been reversed.
spec fn source_position(length: Int, low: Int, high: Int, wraps: Bool, at: Int) -> Int {
  (first, last) = if wraps { (high, low - 1) } else { (low, high - 1) }
  if (low <= at < high) == wraps { return at }
  if at == first { last } else if at == 0 { length - 1 } else { at - 1 }
}

// Whether each key carries the weight from its `source_position`.
spec fn Links.has_weighed_stretch(
  self,
  was: Links,
  keys: [Id],
  low: Int,
  high: Int,
  wraps: Bool,
) -> Bool {
  opaque

  @total_weight == was.total_weight
    and (every id: Id { keys.has(id) or @weight_of(id) == was.weight_of(id) })
    and every at, id in keys {
      @weight_of(id) == was.weight_if(keys.get(source_position(keys.size, low, high, wraps, at)))
    }
}

proof fn stretch_is_weighed(
  was: Links,
  swapped: Links,
  inner: Links,
  now: Links,
  keys: [Id],
  low: Int,
  high: Int,
  wraps: Bool,
) {
  require places.are_distinct(keys)
    and now.has_turned_by(was, swapped, inner, keys, low, high, wraps)
  require not wraps or (0 < low and high < keys.size)
  claim now.has_weighed_stretch(was, keys, low, high, wraps)

  prove every at, id in keys {
    now.weight_of(id) == was.weight_if(keys.get(source_position(keys.size, low, high, wraps, at)))
  } by {
    key_is_turned(was, swapped, inner, now, keys, low, high, wraps, at)
  }

  prove every id: Id {
    if not keys.has(id) { now.weight_of(id) == was.weight_of(id) }
  } by {
    prove not keys[low..high].has(id)
  }
}

// What's known of the weights by position is what's wanted of them by id.
proof fn stretch_weighs_as_run(was: Links, now: Links, run: Run) {
  spec first = run.start.id
  spec last = was.last_of(run)
  spec keys = was.seating.chain(first)
  spec bounds = was.seating.bounds(first, run.length)
  spec wraps = was.seating.wraps(first, run.length)

  require was.is_whole() and was.has_run(run)
  require now.has_weighed_stretch(was, keys, bounds.0, bounds.1, wraps)

  claim now.has_weighed_run(was, first, last, run.length) and now.total_weight == was.total_weight

  model.knows_its_seat(was.seating, first)
  prove every id: Id {
    now.weight_of(id) == was.weight_if(was.source_of(first, last, run.length, id))
  } by {
    model.chains_are_apart(was.seating, first, id)
  }
}

proof fn run_is_weighed(was: Links, now: Links, first: Id, last: Id, length: Int) {
  require was.seating.is_run(first, last, length)
  require was.is_whole()
    and was.weighs_only_links()
    and now.seating.has_reversed_run(was.seating, first, last, length)
  require now.has_weighed_run(was, first, last, length)
    or (not was.is_weighted() and now.has_weights_of(was))
  claim now.has_weighed_run(was, first, last, length) and now.weighs_only_links()

  prove was.is_tabled()
}
