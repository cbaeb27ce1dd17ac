// The proofs' model of the links: each key has a seat, which says what its chain is and where it
// comes there. A change takes chains out of the seating, and then seats their keys in new ones.

part seating_changes

import ../places { Id, are_distinct, renamed }
import ../rows { Change, is_a_rearrangement }

pub spec data Seat { keys: List<Id>, position: Int, is_loop: Bool }

pub spec data Seating { seats: List<Seat> }

pub spec fn no_seat() -> Seat { Seat { keys: [], position: 0, is_loop: false } }

pub spec fn Seating.seat(self, id: Id) -> Seat { @seats.get(id) else no_seat() }

pub spec fn Seating.is_seated(self, id: Id) -> Bool { @length(id) > 0 }

pub spec fn Seating.chain(self, id: Id) -> [Id] { @seat(id).keys }

pub spec fn Seating.position(self, id: Id) -> Int { @seat(id).position }

pub spec fn Seating.length(self, id: Id) -> Int { @chain(id).size }

pub spec fn Seating.is_loop(self, id: Id) -> Bool { @seat(id).is_loop }

pub spec fn Seating.is_unlinked(self, id: Id) -> Bool { @length(id) == 1 and not @is_loop(id) }

pub spec fn Seating.are_together(self, a: Id, b: Id) -> Bool {
  @is_seated(a) and @is_seated(b) and @chain(a)[0] == @chain(b)[0]
}

pub spec fn Seating.next(self, id: Id) -> Id? {
  seat = @seat(id)
  if seat.is_loop and seat.position + 1 == seat.keys.size { return seat.keys.get(0) }
  seat.keys.get(seat.position + 1)
}

pub spec fn Seating.previous(self, id: Id) -> Id? {
  seat = @seat(id)
  if seat.is_loop and seat.position == 0 { return seat.keys.get(seat.keys.size - 1) }
  seat.keys.get(seat.position - 1)
}

pub spec fn Seating.jump(self, id: Id, steps: Int) -> Id? {
  opaque

  seat = @seat(id)
  if seat.is_loop and seat.keys.size > 0 {
    return seat.keys[(seat.position + steps).floor_mod(seat.keys.size)]
  }

  seat.keys.get(seat.position + steps)
}

pub spec fn Seating.distance(self, from: Id, to: Id) -> Int? {
  if not @are_together(from, to) { return none }
  steps = @position(to) - @position(from)
  if steps < 0 and @is_loop(from) { steps + @length(from) } else { steps }
}

// A key's chain in order, or its loop from that key on.
pub spec fn Seating.listing(self, id: Id) -> [Id] {
  (keys, position) = (@chain(id), @position(id))
  if @is_loop(id) and 0 <= position <= keys.size {
    keys[position..] + keys[..position]
  } else {
    keys
  }
}

// Whether each of these keys is seated in this chain.
pub spec fn Seating.has_chain(self, keys: [Id], is_loop: Bool) -> Bool {
  opaque

  every position, id in keys { @seat(id) == Seat { keys, position, is_loop } }
}

spec fn Seating.is_in_place(self, id: Id) -> Bool {
  opaque

  seat = @seat(id)
  seat == no_seat() or (seat.keys.get(seat.position) == id and @has_chain(seat.keys, seat.is_loop))
}

pub spec fn Seating.is_sound(self) -> Bool {
  opaque

  @seats.size < 1 << 32 and every id: Id { @is_in_place(id) }
}

pub spec fn Seating.is_full(self) -> Bool {
  @is_sound() and every id: Id { @is_seated(id) == (id < @seats.size) }
}

pub spec fn Seating.has_no_loops(self) -> Bool {
  every id: Id { not @is_loop(id) }
}

spec fn Seat.is_end(self) -> Bool {
  not @is_loop and @keys.size > 0 and @position + 1 == @keys.size
}

// Every key has a link from it, unless it ends an open chain.
pub spec fn Seating.link_count(self) -> Int {
  opaque

  claim 0 <= result <= @seats.size

  @seats.size - @seats.count(seat => seat.is_end())
}

pub spec fn Seating.without(self, id: Id) -> Seating {
  opaque

  Seating {
    seats: @seats.map(seat => if seat.keys.first() == @chain(id).first() {
      no_seat()
    } else {
      seat
    }),
  }
}

pub spec fn Seating.can_seat(self, keys: [Id]) -> Bool {
  are_distinct(keys) and every id in keys { id < @seats.size and not @is_seated(id) }
}

pub spec fn Seating.with_chain(self, keys: [Id], is_loop: Bool) -> Seating {
  opaque

  Seating {
    seats: range_list(0, @seats.size).map(id => {
      if keys.find_where(key => key == id) is some(position) {
        Seat { keys, position, is_loop }
      } else {
        @seats.get(id) else no_seat()
      }
    }),
  }
}

pub proof fn knows_its_seat(seating: Seating, id: Id) {
  spec keys = seating.chain(id)

  require seating.is_sound() and seating.is_seated(id)

  claim id < seating.seats.size < 1 << 32 and keys.get(seating.position(id)) == id
  claim seating.has_chain(keys, seating.is_loop(id)) and are_distinct(keys)
  claim every position, member in keys {
    member < seating.seats.size and seating.seat(member) == Seat { ..seating.seat(id), position }
  }
}

// Two keys' chains are the same, or have no key in common.
pub proof fn chains_are_apart(seating: Seating, a: Id, b: Id) {
  require seating.is_sound() and seating.is_seated(a)
  claim seating.are_together(a, b) == seating.chain(a).has(b)
  claim if seating.are_together(a, b) {
    seating.seat(b) == Seat { ..seating.seat(a), position: seating.position(b) }
      and seating.chain(a).get(seating.position(b)) == b
  }
}

pub proof fn chains_fit(seating: Seating, a: Id, b: Id) {
  require seating.is_sound() and seating.is_seated(a) and seating.is_seated(b)
  claim seating.length(a) <= seating.seats.size
  claim seating.are_together(a, b) or seating.length(a) + seating.length(b) <= seating.seats.size

  pigeonhole_in_range(seating.chain(a), id => Int(id), 0, seating.seats.size)
  if not seating.are_together(a, b) {
    pigeonhole_in_range(seating.chain(a) + seating.chain(b), id => Int(id), 0, seating.seats.size)
  }
}

proof fn ends_differ_by_one(more: [Seat], fewer: [Seat], end: Int) {
  require more.size == fewer.size
  require every at, seat in more { seat.is_end() == (fewer[at].is_end() or at == end) }
  require not 0 <= end < more.size or not fewer[end].is_end()
  claim more.count(seat => seat.is_end())
    == fewer.count(seat => seat.is_end()) + Int(0 <= end < more.size)
  decreases more.size

  if more.size > 0 {
    ends_differ_by_one(more[..more.size - 1], fewer[..more.size - 1], end)
  }
}

pub proof fn chain_is_unseated(was: Seating, id: Id) {
  spec now = was.without(id)

  require was.is_sound() and was.is_seated(id)

  claim now.is_sound() and now.seats.size == was.seats.size and now.can_seat(was.chain(id))
  claim every other: Id {
    now.seat(other) == if was.are_together(id, other) { no_seat() } else { was.seat(other) }
  }

  claim now.link_count() == was.link_count() + Int(not was.is_loop(id))

  knows_its_seat(was, id)

  end = if was.is_loop(id) { -1 } else { Int(was.chain(id)[was.length(id) - 1]) }
  prove every at, seat in was.seats { seat.is_end() == (now.seats[at].is_end() or at == end) }
}

pub proof fn chain_is_seated(was: Seating, keys: [Id], is_loop: Bool) {
  spec now = was.with_chain(keys, is_loop)

  require was.is_sound() and was.can_seat(keys)

  claim now.is_sound() and now.seats.size == was.seats.size and now.has_chain(keys, is_loop)
  claim every position, id in keys { now.seat(id) == Seat { keys, position, is_loop } }
  claim every id: Id { keys.has(id) or now.seat(id) == was.seat(id) }
  claim now.link_count() == was.link_count() - Int(not is_loop and keys.size > 0)

  end = if is_loop or keys.size == 0 { -1 } else { Int(keys[keys.size - 1]) }
  prove every at, seat in now.seats { seat.is_end() == (was.seats[at].is_end() or at == end) }
}

pub proof fn is_one_to_one(seating: Seating, a: Id, b: Id) {
  require seating.is_sound()
  claim (seating.next(a) == b) == (seating.previous(b) == a)
  claim if seating.next(a) == b { seating.are_together(a, b) }
}

pub proof fn wraps_around(position: Int, size: Int) {
  spec at = position.floor_mod(size)

  require size > 0

  claim (position + 1).floor_mod(size) == if at + 1 < size { at + 1 } else { 0 }
  claim if 0 <= position < 2 * size {
    at == if position < size { position } else { position - size }
  }
}

// A jump is one link longer than the last.
pub proof fn jumps_by_links(seating: Seating, id: Id, steps: Int) {
  require seating.is_sound() and seating.is_seated(id)
  claim if steps == 0 { seating.jump(id, steps) == id }
  claim if seating.jump(id, steps) is some(to) { seating.are_together(id, to) }
  claim if steps > 0 {
    seating.jump(id, steps)
      == if seating.jump(id, steps - 1) is some(last) { seating.next(last) } else { none }
  }

  claim if steps < 0 {
    seating.jump(id, steps)
      == if seating.jump(id, steps + 1) is some(last) { seating.previous(last) } else { none }
  }

  knows_its_seat(seating, id)
}

// The distance is a jump that ends there. No other does, except by going round a loop.
pub proof fn distance_is_a_jump(seating: Seating, from: Id, to: Id, steps: Int) {
  require seating.is_sound() and seating.is_seated(from)
  claim if seating.distance(from, to) == steps { seating.jump(from, steps) == to }
  claim if seating.jump(from, steps) == to {
    seating.distance(from, to) == steps
      or (seating.are_together(from, to)
        and seating.is_loop(from)
        and not 0 <= steps < seating.length(from))
  }

  claim if seating.is_loop(from) and steps == seating.length(from) {
    seating.jump(from, steps) == from
  }

  chains_are_apart(seating, from, to)
}

pub proof fn links_stay_in_chain(seating: Seating, id: Id) {
  about seating.is_sound(), seating.next(id)

  require seating.is_sound()

  claim if seating.next(id) is some(next) {
    next < seating.seats.size and seating.previous(next) == id
  }
}

pub proof fn links_come_from_chain(seating: Seating, id: Id) {
  about seating.is_sound(), seating.previous(id)

  require seating.is_sound()

  claim if seating.previous(id) is some(from) {
    from < seating.seats.size and seating.next(from) == id
  }
}

pub proof fn steps_once(seating: Seating, id: Id) {
  require seating.is_sound() and seating.is_seated(id)
  claim seating.jump(id, 1) == seating.next(id) and seating.jump(id, -1) == seating.previous(id)
}

// Those of the first `count` keys that have a link from them.
pub spec fn Seating.sources(self, count: Int) -> [Id] {
  claim are_distinct(result)
  claim every id: Id {
    result.has(id) == (id < count <= 1 << 32 and @next(id) is not none)
  }

  decreases max(count, 0)

  if not 0 < count <= 1 << 32 { return [] }
  (earlier, id) = (@sources(count - 1), Id(count - 1))
  if @next(id) is none { earlier } else { earlier + [id] }
}

pub proof fn counts_its_links(seating: Seating, count: Int) {
  require seating.is_full() and 0 <= count <= seating.seats.size
  claim seating.sources(count).size == count - seating.seats[..count].count(seat => seat.is_end())
  claim count < seating.seats.size or seating.sources(count).size == seating.link_count()
  decreases count

  if count > 0 { counts_its_links(seating, count - 1) }
}
