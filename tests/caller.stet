// What a caller's proofs can rely on. It sees only what a user does, and has keys of its own.

import chains { Chains, is_one_to_one, refused_loops_never_form, weights_are_bounded }
import ../limits { out_of_room, too_many_keys }

// The part that's in use today, in place of this one.
pub fn latest(parts: Chains<Text>, part: Text) -> Text {
  proved require parts.loops is :refuse
  claim never panics
  claim terminates
  claim parts.are_connected(part, result) and parts.successor(result) is none

  // The prover can do without the lemmas, but a caller has to be able to cite them.
  proof refused_loops_never_form(parts, part)
  parts.last(part) else panic("there are no loops")
}

// Returns the part that was replaced by the new one, which may be another than was asked for.
pub fn replace_part(edit parts: Chains<Text>, part: Text, replacement: Text) -> Text? {
  claim if result is some(found) { parts.successor(found) == replacement }
  claim every other: Text {
    other == part or parts.successor(other) == (old parts).successor(other)
  }

  parts.link(part, replacement) catch _ {}
  parts.previous(replacement)
}

pub proof fn no_part_replaces_two(parts: Chains<Text>, a: Text, b: Text, replacement: Text) {
  require parts.successor(a) == replacement and parts.successor(b) == replacement
  claim a == b

  // Each would be its predecessor.
  is_one_to_one(parts, a, replacement)
  is_one_to_one(parts, b, replacement)
}

// A move that's allowed puts the page there, and one that isn't changes nothing.
pub fn move_page(edit pages: Chains<Text>, page: Text, after: Text) -> Bool {
  claim result == (page != after)
  claim if result { pages.successor(after) == page } else { identical(pages, old pages) }

  prove pages.follow(page, 0) == page
  pages.splice_after(after, page, page) catch _ { return false }
  true
}

// A link that's refused doesn't spoil what's known of the others.
pub fn successor_after_trying(edit parts: Chains<Text>, part: Text, from: Text, to: Text) -> Text {
  proved require parts.successor(part) is not none and part != from
  claim never panics except [too_many_keys, out_of_room, "deep recursion"]

  parts.link(from, to) catch _ {}
  parts.next(part) else panic("it had a successor")
}

// A leg that's booked has its miles, and no other leg's miles change.
pub fn book_leg(edit trip: Chains<Text>, from: Text, to: Text, miles: Int) -> Bool {
  claim never panics except [too_many_keys, out_of_room, "deep recursion"]
  claim if result {
    trip.successor(from) == to and trip.weight_from(from) == miles
  }

  claim if result {
    every other: Text {
      other == from or trip.weight_from(other) == (old trip).weight_from(other)
    }
  }

  trip.link_weighted(from, to, miles) catch _ { return false }
  true
}

// Skipping a stop on the way leaves the leg before it as long as the two were.
pub fn skip_stop(edit trip: Chains<Text>, before: Text, stop: Text) {
  spec was = old trip
  proved require before != stop
    and trip.successor(before) == stop
    and trip.successor(stop) is not none
  claim trip.weight_from(before) == was.weight_from(before) + was.weight_from(stop)
  claim trip.weight_from(before) <= trip.sum_of_weights() <= was.sum_of_weights()

  trip.remove(stop)
  proof weights_are_bounded(trip, before)
}

// A traveler never runs out of fuel between stops, and never stops short with enough for the next
// leg.
pub fn drive(trip: Chains<Text>, start: Text, fuel: Size) -> (Text, Int) {
  proved require trip.loops is :refuse
  claim never panics
  claim result.1 >= 0
    and (trip.successor(result.0) is none or trip.weight_from(result.0) > result.1)

  reach = trip.reach(start, fuel) else panic("there are no loops")
  (reach.key, reach.left)
}

// Whether or not a day's legs are taken in, none that was booked is lost or has other miles.
pub fn book_day(edit trip: Chains<Text>, day: Chains<Text>, from: Text) -> Bool {
  spec was = old trip
  claim never panics except [too_many_keys, out_of_room, "deep recursion"]
  claim if was.successor(from) is some(to) {
    trip.successor(from) == to and trip.weight_from(from) == was.weight_from(from)
  }

  claim if result and day.successor(from) is some(to) {
    trip.successor(from) == to and trip.weight_from(from) == day.weight_from(from)
  }

  trip.add_all(day) catch _ { return false }
  true
}
