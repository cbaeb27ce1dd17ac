// What each change does to the sequences, and what that means for the links.

part of seating

// Whether a change has seated every key again, and has made no loop where there were none.
pub spec fn Seating.reseats(self, was: Seating, more_links: Int, may_close: Bool) -> Bool {
  @is_full()
    and @seats.size == was.seats.size
    and @link_count() == was.link_count() + more_links
    and (may_close or not was.has_no_loops() or @has_no_loops())
}

pub spec fn Seating.with_new_key(self) -> Seating {
  if @seats.size >= 1 << 32 { return self }
  Seating { seats: @seats + [Seat { keys: [Id(@seats.size)], position: 0, is_loop: false }] }
}

pub proof fn key_is_added(was: Seating) {
  spec now = was.with_new_key()

  require was.is_full() and was.seats.size + 1 < 1 << 32

  claim now.is_full() and now.link_count() == was.link_count()
}

// Drops a key, and gives its id to the last one.
pub spec fn Seating.without_key(self, id: Id) -> Seating {
  opaque

  if not id < @seats.size < 1 << 32 { return self }
  last = Id(@seats.size - 1)
  if id == last { return Seating { seats: @seats[..last] } }
  moved = @seats.with_item_at(id, @seats[last])[..last]
  Seating { seats: moved.map(seat => Seat { ..seat, keys: renamed(seat.keys, last, id) }) }
}

pub spec fn Seating.renumbers(self, was: Seating, id: Id, last: Id) -> Bool {
  every other: Id {
    seat = was.seat(if other == id { last } else { other })
    other >= last or @seat(other) == Seat { ..seat, keys: renamed(seat.keys, last, id) }
  }
}

pub proof fn key_is_dropped(was: Seating, id: Id, last: Id) {
  spec now = was.without_key(id)

  require was.is_full() and was.is_unlinked(id) and last == was.seats.size - 1

  claim now.is_full() and now.seats.size == last and now.link_count() == was.link_count()
  claim now.renumbers(was, id, last)
  claim if id == last { now.seats == was.seats[..last] }
  claim every other: Id { other == id or not was.chain(other).has(id) }

  knows_its_seat(was, id)
  prove every other: Id { other == id or not was.chain(other).has(id) }

  prove every other: Id { now.is_in_place(other) }

  moved = was.seats.with_item_at(id, was.seats[last])[..last]
  ends_differ_by_one(now.seats, moved, -1)
}

// Whether a link between these keys clashes with none.
pub spec fn Seating.are_free(self, from: Id, to: Id) -> Bool {
  @is_seated(from) and @is_seated(to) and @next(from) is none and @previous(to) is none
}

pub spec fn Seating.linked(self, from: Id, to: Id) -> Seating {
  if @are_together(from, to) {
    return @without(from).with_chain(@chain(from), is_loop: true)
  }

  @without(from).without(to).with_chain(@chain(from) + @chain(to), is_loop: false)
}

pub spec fn Seating.has_linked(self, was: Seating, from: Id, to: Id) -> Bool {
  opaque

  every id: Id {
    @next(id) == if id == from { some(to) } else { was.next(id) }
  }
}

pub proof fn link_is_added(was: Seating, from: Id, to: Id) {
  spec now = was.linked(from, to)

  require was.is_full() and was.are_free(from, to)

  claim now.reseats(was, 1, was.are_together(from, to)) and now.has_linked(was, from, to)
  claim was.are_together(from, to) or are_distinct(was.chain(from) + was.chain(to))
  claim every id: Id {
    now.is_unlinked(id) == (was.is_unlinked(id) and id != from and id != to)
  }

  knows_its_seat(was, from)
  knows_its_seat(was, to)
  chain_is_unseated(was, from)
  keys = if was.are_together(from, to) { was.chain(from) } else { was.chain(from) + was.chain(to) }
  if was.are_together(from, to) {
    chain_is_seated(was.without(from), keys, true)
  } else {
    chain_is_unseated(was.without(from), to)
    chain_is_seated(was.without(from).without(to), keys, false)
  }

  prove every id: Id {
    now.is_seated(id) == was.is_seated(id)
      and (not now.is_loop(id) or was.is_loop(id) or was.are_together(from, to))
      and now.is_unlinked(id) == (was.is_unlinked(id) and id != from and id != to)
      and now.next(id) == if id == from { some(to) } else { was.next(id) }
  } by {
    chains_are_apart(was, from, id)
    chains_are_apart(was, to, id)
    if not was.are_together(from, id) and not was.are_together(to, id) {
      prove now.seat(id) == was.seat(id)
    }
  }
}

// Cuts a key's chain after its first `count` keys.
pub spec fn Seating.cut(self, id: Id, count: Int) -> Seating {
  keys = @chain(id)
  if not 0 <= count <= keys.size { return self }
  if @is_loop(id) {
    return @without(id).with_chain(keys[count..] + keys[..count], is_loop: false)
  }

  @without(id).with_chain(keys[..count], is_loop: false).with_chain(keys[count..], is_loop: false)
}

pub spec fn Seating.has_cut(self, was: Seating, from: Id) -> Bool {
  opaque

  every id: Id {
    @next(id) == if id == from { none } else { was.next(id) }
  }
}

pub proof fn link_is_cut(was: Seating, id: Id, count: Int, from: Id) {
  spec now = was.cut(id, count)

  require was.is_full() and was.is_seated(id) and was.next(from) is not none
  require (count == was.position(id) + 1 and from == id)
    or (count == was.position(id) and was.previous(id) == from)

  claim now.reseats(was, -1, may_close: false) and now.has_cut(was, from)

  knows_its_seat(was, id)
  chain_is_unseated(was, id)
  (front, back) = (was.chain(id)[..count], was.chain(id)[count..])
  if was.is_loop(id) {
    chain_is_seated(was.without(id), back + front, false)
  } else {
    chain_is_seated(was.without(id), front, false)
    chain_is_seated(was.without(id).with_chain(front, false), back, false)
  }

  prove every other: Id {
    now.is_seated(other) == was.is_seated(other)
      and (not now.is_loop(other) or was.is_loop(other))
      and now.next(other) == if other == from { none } else { was.next(other) }
  } by {
    chains_are_apart(was, id, other)
    at = was.position(other)
    if not was.are_together(id, other) {
      prove now.seat(other) == was.seat(other)
    } else if was.is_loop(id) {
      prove (back + front)[if at < count { at + back.size } else { at - count }] == other
    } else if at < count {
      prove front[at] == other and not back.has(other)
    }
  }
}

// Puts a key's chain in a new order.
pub spec fn Seating.rearranged(self, id: Id, change: Change) -> Seating {
  @without(id).with_chain(change.applied(@chain(id)), @is_loop(id))
}

// Where a change puts the key from a position.
spec fn new_position(change: Change, length: Int, at: Int) -> Int {
  match change {
    :reversal(low, high, is_flipped) => {
      turned = if low <= at < high { low + high - 1 - at } else { at }
      if is_flipped { length - 1 - turned } else { turned }
    }
    :rotation(low, middle, high) => {
      if low <= at < middle { return at + high - middle }
      if middle <= at < high { at - middle + low } else { at }
    }
  }
}

proof fn key_is_moved(keys: [Id], change: Change, at: Int) {
  require change.fits(keys.size) and 0 <= at < keys.size
  claim change.applied(keys).get(new_position(change, keys.size, at)) == keys[at]
}

spec fn Seating.has_moved(self, was: Seating, id: Id, change: Change, other: Id) -> Bool {
  if not was.are_together(id, other) { return @seat(other) == was.seat(other) }
  @are_together(id, other)
    and @length(other) == was.length(id)
    and @is_loop(other) == was.is_loop(id)
    and @position(other) == new_position(change, was.length(id), was.position(other))
}

pub proof fn chain_is_rearranged(was: Seating, id: Id, change: Change) {
  spec now = was.rearranged(id, change)

  require was.is_full() and was.is_seated(id) and change.fits(was.length(id))

  claim now.reseats(was, 0, may_close: false)
  claim every other: Id { now.has_moved(was, id, change, other) }

  knows_its_seat(was, id)
  chain_is_unseated(was, id)
  is_a_rearrangement(was.chain(id), change)
  chain_is_seated(was.without(id), change.applied(was.chain(id)), was.is_loop(id))
  key_is_moved(was.chain(id), change, was.position(id))
  prove every other: Id { now.has_moved(was, id, change, other) } by {
    chains_are_apart(was, id, other)
    if was.are_together(id, other) { key_is_moved(was.chain(id), change, was.position(other)) }
  }
}

pub proof fn nothing_moves(seating: Seating, id: Id, change: Change) {
  require seating.is_full() and seating.is_seated(id) and change.fits(seating.length(id))
  require change is :rotation(low, middle, high) and (low == middle or middle == high)
  claim seating.rearranged(id, change) == seating

  now = seating.rearranged(id, change)
  prove every at, seat in now.seats { seat == seating.seats[at] } by {
    chains_are_apart(seating, id, Id(at))
  }
}

// The position that comes next in a sequence, which is its length at an open end.
spec fn Seating.next_position(self, id: Id) -> Int {
  if @is_loop(id) and @position(id) + 1 == @length(id) { 0 } else { @position(id) + 1 }
}

// A link is a matter of positions.
proof fn next_is_by_position(seating: Seating, id: Id, to: Id?) {
  require seating.is_sound() and seating.is_seated(id)
  claim (seating.next(id) == to)
    == if to is some(other) {
      seating.are_together(id, other) and seating.position(other) == seating.next_position(id)
    } else {
      seating.next_position(id) == seating.length(id)
    }
}

pub spec fn Seating.has_reversed(self, was: Seating, id: Id) -> Bool {
  opaque

  every other: Id {
    @next(other) == if was.are_together(id, other) { was.previous(other) } else { was.next(other) }
  }
}

pub proof fn chain_is_reversed(was: Seating, id: Id, change: Change) {
  spec now = was.rearranged(id, change)

  require was.is_full() and was.is_seated(id)
  require change is :reversal(0, high, false) and high == was.length(id)

  claim now.reseats(was, 0, may_close: false) and now.has_reversed(was, id)

  chain_is_rearranged(was, id, change)
  prove every other: Id {
    now.next(other)
      == if was.are_together(id, other) { was.previous(other) } else { was.next(other) }
  } by {
    chains_are_apart(was, id, other)
    if was.are_together(id, other) { next_is_by_position(now, other, was.previous(other)) }
  }
}

// Whether the links lead from `first` to `last`, and make a run of this many keys.
pub spec fn Seating.is_run(self, first: Id, last: Id, length: Int) -> Bool {
  length > 0 and @distance(first, last) == length - 1
}

pub spec fn Seating.is_in_run(self, first: Id, length: Int, id: Id) -> Bool {
  @distance(first, id) is some(steps) and 0 <= steps < length
}

pub spec fn Seating.wraps(self, first: Id, length: Int) -> Bool {
  @position(first) + length > @length(first)
}

pub spec fn Seating.bounds(self, first: Id, length: Int) -> (Int, Int) {
  end = @position(first) + length
  if @wraps(first, length) {
    (end - @length(first), @position(first))
  } else {
    (@position(first), end)
  }
}

pub spec fn Seating.next_after_reversal(self, first: Id, last: Id, length: Int, id: Id) -> Id? {
  if id == first and @next(last) != first { return @next(last) }
  if @is_in_run(first, length, id) { return @previous(id) }
  if @next(id) == first { last } else { @next(id) }
}

pub spec fn Seating.has_reversed_run(self, was: Seating, first: Id, last: Id, length: Int) -> Bool {
  opaque

  every id: Id {
    @next(id) == was.next_after_reversal(first, last, length, id)
  }
}

pub proof fn run_is_reversed(was: Seating, first: Id, last: Id, length: Int, change: Change) {
  spec now = was.rearranged(first, change)

  require was.is_full() and was.is_run(first, last, length)
  require change is :reversal(low, high, is_flipped)
    and was.bounds(first, length).0 == low
    and was.bounds(first, length).1 == high
    and is_flipped == was.wraps(first, length)

  claim now.reseats(was, 0, may_close: false) and now.has_reversed_run(was, first, last, length)

  knows_its_seat(was, first)
  chains_are_apart(was, first, last)
  chain_is_rearranged(was, first, change)
  prove every id: Id {
    now.next(id) == was.next_after_reversal(first, last, length, id)
  } by {
    chains_are_apart(was, first, id)
    is_one_to_one(was, id, first)
    if was.are_together(first, id) {
      to = was.next_after_reversal(first, last, length, id)
      if to is some(other) { prove now.has_moved(was, first, change, other) }
      next_is_by_position(now, id, to)
    }
  }
}

// What follows a key once a run has been taken out, and its gap closed.
pub spec fn Seating.next_without(self, first: Id, last: Id, id: Id) -> Id? {
  if id == last { return none }
  if @next(id) == first { @next(last) } else { @next(id) }
}

pub spec fn Seating.next_after_splice(
  self,
  first: Id,
  last: Id,
  anchor: Id,
  is_after: Bool,
  id: Id,
) -> Id? {
  if is_after {
    return if id == anchor {
      first
    } else {
      @next_without(first, last, if id == last { anchor } else { id })
    }
  }

  next = @next_without(first, last, id)
  if id == last { some(anchor) } else if next == anchor { some(first) } else { next }
}

pub spec fn Seating.has_spliced(
  self,
  was: Seating,
  first: Id,
  last: Id,
  anchor: Id,
  is_after: Bool,
) -> Bool {
  opaque

  every id: Id {
    @next(id) == was.next_after_splice(first, last, anchor, is_after, id)
  }
}

pub proof fn run_is_moved(
  was: Seating,
  first: Id,
  last: Id,
  length: Int,
  anchor: Id,
  is_after: Bool,
  change: Change,
) {
  spec now = was.rearranged(first, change)
  spec start = was.bounds(first, length).0
  spec end = was.bounds(first, length).1
  spec target = was.position(anchor) + Int(is_after)

  require was.is_full() and was.is_run(first, last, length)
  require was.are_together(first, anchor) and not was.is_in_run(first, length, anchor)
  require change is :rotation(low, middle, high)
    and low == min(start, target)
    and middle == max(start, min(target, end))
    and high == max(end, target)

  claim now.reseats(was, 0, may_close: false)
    and now.has_spliced(was, first, last, anchor, is_after)

  knows_its_seat(was, first)
  chains_are_apart(was, first, last)
  chains_are_apart(was, first, anchor)
  chain_is_rearranged(was, first, change)
  prove every id: Id {
    now.next(id) == was.next_after_splice(first, last, anchor, is_after, id)
  } by {
    chains_are_apart(was, first, id)
    is_one_to_one(was, id, first)
    is_one_to_one(was, id, anchor)
    prove now.has_moved(was, first, change, id)
    if was.are_together(first, id) {
      to = was.next_after_splice(first, last, anchor, is_after, id)
      if to is some(other) { prove now.has_moved(was, first, change, other) }
      next_is_by_position(now, id, to)
    }
  }
}

// A run's keys, and the rest of its chain.
pub spec fn Seating.divided(self, first: Id, length: Int) -> ([Id], [Id]) {
  (keys, (low, high)) = (@chain(first), @bounds(first, length))
  if not 0 <= low <= high <= keys.size { return ([], keys) }
  if @wraps(first, length) { return (keys[high..] + keys[..low], keys[low..high]) }
  (keys[low..high], keys[..low] + keys[high..])
}

// Leaves a run's keys with no seats, and closes the gap.
pub spec fn Seating.detached(self, first: Id, length: Int) -> Seating {
  @without(first).with_chain(@divided(first, length).1, @is_loop(first))
}

pub spec fn Seating.taken_out(self, first: Id, length: Int) -> Seating {
  @detached(first, length).with_chain(@divided(first, length).0, is_loop: false)
}

// How many links there are fewer once a run has been taken out.
pub spec fn Seating.links_lost(self, first: Id, length: Int) -> Int {
  Int(@is_loop(first) or length < @length(first))
}

spec fn Seating.is_detached(self, was: Seating, first: Id, last: Id, length: Int, id: Id) -> Bool {
  run = was.divided(first, length).0
  if not was.are_together(first, id) { return @seat(id) == was.seat(id) and not run.has(id) }
  if was.distance(first, id) is some(steps) and 0 <= steps < length {
    return not @is_seated(id)
      and run.get(steps) == id
      and run.get(steps + 1) == was.next_without(first, last, id)
  }

  @is_seated(id)
    and not run.has(id)
    and @is_loop(id) == was.is_loop(id)
    and @next(id) == was.next_without(first, last, id)
}

pub proof fn run_is_detached(was: Seating, first: Id, last: Id, length: Int) {
  spec now = was.detached(first, length)
  spec run = was.divided(first, length).0

  require was.is_full() and was.is_run(first, last, length)

  claim now.is_sound() and now.seats.size == was.seats.size and now.can_seat(run)
  claim are_distinct(was.divided(first, length).1)
  claim run.size == length and run[0] == first and run[length - 1] == last
  claim now.link_count() == was.link_count() - was.links_lost(first, length) + 1
  claim every id: Id { now.is_detached(was, first, last, length, id) }

  knows_its_seat(was, first)
  chains_are_apart(was, first, last)
  chain_is_unseated(was, first)
  (rest, (low, high)) = (was.divided(first, length).1, was.bounds(first, length))
  prove run.size == length and rest.size == was.length(first) - length
  prove every id in rest {
    was.are_together(first, id) and not was.is_in_run(first, length, id)
  }

  chain_is_seated(was.without(first), rest, was.is_loop(first))
  prove every id: Id { now.is_detached(was, first, last, length, id) } by {
    chains_are_apart(was, first, id)
    at = was.position(id)
    if was.are_together(first, id) and not was.is_in_run(first, length, id) {
      position = if was.wraps(first, length) {
        at - low
      } else if at < low {
        at
      } else {
        at - length
      }

      prove rest[position] == id
      prove now.next(id) == was.next_without(first, last, id)
    }
  }
}

pub spec fn Seating.has_taken_out(self, was: Seating, first: Id, last: Id) -> Bool {
  opaque

  every id: Id { @next(id) == was.next_without(first, last, id) }
}

pub proof fn run_is_taken_out(was: Seating, first: Id, last: Id, length: Int) {
  spec now = was.taken_out(first, length)

  require was.is_full() and was.is_run(first, last, length)

  claim now.reseats(was, -was.links_lost(first, length), may_close: false)
  claim now.has_taken_out(was, first, last)

  run_is_detached(was, first, last, length)
  detached = was.detached(first, length)
  chain_is_seated(detached, was.divided(first, length).0, false)
  prove every id: Id {
    now.is_seated(id) == was.is_seated(id)
      and (not now.is_loop(id) or was.is_loop(id))
      and now.next(id) == was.next_without(first, last, id)
  } by {
    prove detached.is_detached(was, first, last, length, id)
  }
}

// A key's chain, with more keys put in before the one at `target`.
pub spec fn Seating.chain_with(self, anchor: Id, target: Int, run: [Id]) -> [Id] {
  keys = @chain(anchor)
  if 0 <= target <= keys.size { keys[..target] + run + keys[target..] } else { keys }
}

pub spec fn Seating.inserted(self, anchor: Id, is_after: Bool, run: [Id]) -> Seating {
  keys = @chain_with(anchor, @position(anchor) + Int(is_after), run)
  @without(anchor).with_chain(keys, @is_loop(anchor))
}

spec fn Seating.has_inserted(
  self,
  was: Seating,
  anchor: Id,
  is_after: Bool,
  run: [Id],
  id: Id,
) -> Bool {
  @is_seated(id)
    and @is_loop(id) == was.is_loop(id)
    and @next(id)
      == if (if is_after { id == anchor } else { was.next(id) == anchor }) {
        run.first()
      } else {
        was.next(id)
      }
}

proof fn run_is_inserted(was: Seating, anchor: Id, is_after: Bool, run: [Id]) {
  spec now = was.inserted(anchor, is_after, run)

  require was.is_sound() and was.is_seated(anchor) and was.can_seat(run) and run.size > 0

  claim now.is_sound() and now.seats.size == was.seats.size and now.link_count() == was.link_count()
  claim are_distinct(was.chain_with(anchor, was.position(anchor) + Int(is_after), run))
  claim every id: Id {
    if was.is_seated(id) { now.has_inserted(was, anchor, is_after, run, id) }
  }

  claim every at, id in run {
    now.is_seated(id)
      and now.is_loop(id) == was.is_loop(anchor)
      and now.next(id)
        == if at + 1 < run.size {
          some(run[at + 1])
        } else if is_after {
          was.next(anchor)
        } else {
          some(anchor)
        }
  }

  knows_its_seat(was, anchor)
  chain_is_unseated(was, anchor)
  target = was.position(anchor) + Int(is_after)
  keys = was.chain_with(anchor, target, run)
  chain_is_seated(was.without(anchor), keys, was.is_loop(anchor))

  prove every id: Id {
    if was.is_seated(id) { now.has_inserted(was, anchor, is_after, run, id) }
  } by {
    chains_are_apart(was, anchor, id)
    if not was.are_together(anchor, id) { prove now.seat(id) == was.seat(id) }
  }
}

pub proof fn run_is_spliced(
  was: Seating,
  first: Id,
  last: Id,
  length: Int,
  anchor: Id,
  is_after: Bool,
) {
  spec now = was.detached(first, length).inserted(anchor, is_after, was.divided(first, length).0)

  require was.is_full() and was.is_run(first, last, length)
  require was.is_seated(anchor) and not was.are_together(first, anchor)

  claim now.reseats(was, 1 - was.links_lost(first, length), may_close: false)
  claim are_distinct(
    was.detached(first, length)
      .chain_with(anchor, was.position(anchor) + Int(is_after), was.divided(first, length).0)
  )
  claim was.divided(first, length).0.size == length
    and was.detached(first, length).seat(anchor) == was.seat(anchor)
  claim now.has_spliced(was, first, last, anchor, is_after)

  run_is_detached(was, first, last, length)
  (detached, run) = (was.detached(first, length), was.divided(first, length).0)
  prove detached.is_detached(was, first, last, length, anchor)
  run_is_inserted(detached, anchor, is_after, run)
  prove every id: Id {
    now.is_seated(id) == was.is_seated(id)
      and (not now.is_loop(id) or was.is_loop(id) or was.is_loop(anchor))
      and now.next(id) == was.next_after_splice(first, last, anchor, is_after, id)
  } by {
    is_one_to_one(was, id, first)
    if detached.is_seated(id) { prove now.has_inserted(detached, anchor, is_after, run, id) }
  }
}

pub proof fn chain_is_put_back(seating: Seating, id: Id) {
  require seating.is_full() and seating.is_seated(id)
  claim seating.without(id).with_chain(seating.chain(id), seating.is_loop(id)) == seating

  nothing_moves(seating, id, :rotation(0, 0, 0))
  prove Change.rotation(0, 0, 0).applied(seating.chain(id)) == seating.chain(id)
}
