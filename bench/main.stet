// Times each kind of call on one long chain, and checks the answers as it goes. Its argument is the
// number of keys.

import chains { Chains, Loops }
import random

fn timed(label: Str, calls: Int, work: fn(Int)) {
  start = Clock.monotonic()
  for call in 0..calls { work(call) }
  nanoseconds = (Clock.monotonic() - start).micros() * 1000 / calls
  Console.print("{label.pad_end(24)}{nanoseconds.with_commas().pad_start(13)} ns")
}

fn confirm(is_right: Bool) {
  if not is_right { panic("the answer is wrong") }
}

// Links each of these keys to the number after it.
fn assembled(label: Str, keys: [Int], loops: Loops) -> Chains<Int> {
  var numbers = Chains<Int>.new(loops)
  timed(label, keys.size, call => confirm(linked(edit numbers, keys[call], keys[call] + 1)))
  confirm(numbers.length(0) == keys.size + 1)
  numbers
}

fn linked(edit numbers: Chains<Int>, from: Int, to: Int) -> Bool {
  numbers.link(from, to) catch _ { return false }
  true
}

// A yardstick for this machine, which test/million.sh holds the other times against.
fn time_lookups(count: Int, edit rng: random.Rng) {
  var plain = Map<Int, Int>()
  for key in 0..count { plain[key] = (key + 1) % count }

  // Each key depends on the last answer, so that the waits for memory don't overlap.
  var key = 0
  timed("lookup in a plain Map", count, _ => key = plain[(key + rng.below(count)) % count])
  confirm(key < count)
}

fn time_refusals(take numbers: Chains<Int>, count: Int, edit rng: random.Rng) {
  timed("clash and loop", count, _ => {
    confirm(not linked(edit numbers, rng.below(count - 1), count))
    confirm(not linked(edit numbers, count - 1, 0))
  })
}

fn time_queries(numbers: Chains<Int>, count: Int, edit rng: random.Rng) {
  timed("next and previous", count, _ => {
    key = rng.below(count - 1)
    confirm(numbers.next(key) == key + 1 and numbers.previous(key + 1) == key)
  })

  timed("first and last", count, _ => {
    key = rng.below(count)
    confirm(numbers.first(key) == 0 and numbers.last(key) == count - 1)
  })

  timed("jump", count, _ => {
    (from, to) = (rng.below(count), rng.below(count))
    confirm(numbers.jump(from, to - from) == to)
  })

  timed("distance", count, _ => {
    (from, to) = (rng.below(count), rng.below(count))
    confirm(numbers.distance(from, to) == to - from)
  })

  timed("place in the chain", count, _ => {
    key = rng.below(count)
    confirm(numbers.position(key) == key and numbers.length(key) == count)
    confirm(not numbers.is_loop(key))
  })

  timed("order of two keys", count, _ => {
    (a, b) = (rng.below(count), rng.below(count))
    confirm(numbers.comes_before(a, b) == (a < b) and numbers.in_same_chain(a, b))
  })
}

// The keys make a loop, so that any two of them are the ends of a run.
fn time_changes(edit numbers: Chains<Int>, count: Int, edit rng: random.Rng) {
  calls = count.ceil_div(10)
  timed("cut and link", calls, _ => {
    key = rng.below(count)
    confirm(numbers.cut_after(key) == (key + 1) % count and not numbers.is_loop(key))
    confirm(linked(edit numbers, key, (key + 1) % count))
  })

  timed("cut_before and link", calls, _ => {
    key = rng.below(count)
    confirm(numbers.cut_before((key + 1) % count) == key)
    confirm(linked(edit numbers, key, (key + 1) % count))
  })

  timed("remove and put back", calls, _ => {
    key = rng.below(count)
    numbers.remove(key)
    numbers.splice_before((key + 1) % count, key, key) catch _ { confirm(false) }
  })

  timed("splice_out and put back", calls, _ => {
    first = rng.below(count)
    last = (first + rng.below(count - 1)) % count
    numbers.splice_out(first, last) catch _ { confirm(false) }
    numbers.splice_before((last + 1) % count, first, last) catch _ { confirm(false) }
  })

  timed("reverse", calls, _ => numbers.reverse(rng.below(count)))
  timed("reverse_run", calls, _ => {
    numbers.reverse_run(rng.below(count), rng.below(count)) catch _ { confirm(false) }
  })

  timed("splice_after", calls, _ => {
    (anchor, first, last) = (rng.below(count), rng.below(count), rng.below(count))

    // The anchor is outside one of the two runs that these keys bound, unless it's one of them.
    numbers.splice_after(anchor, first, last) catch _ {
      numbers.splice_after(anchor, last, first) catch _ {
        confirm(anchor == first or anchor == last or first == last)
      }
    }
  })
}

// Follows the plain links once round the loop, and compares every jump and distance with that walk.
fn confirm_loop(numbers: Chains<Int>, count: Int) {
  successors = numbers.successors()
  var key = 0
  for steps in 0..count {
    confirm(numbers.jump(0, steps) == key and numbers.distance(0, key) == steps)
    key = successors[key]
  }

  confirm(key == 0 and numbers.is_loop(0) and numbers.size == count)
}

fn main() -> u8 {
  [argument] = Env.args() else return usage()
  count = argument.to_int() else return usage()
  if count < 2 { return usage() }

  var rng = random.new(1), keys = List.filled_by(count - 1, key => key)
  time_lookups(count, edit rng)
  time_refusals(assembled("link, in order", keys, :refuse), count, edit rng)
  keys.reverse()
  _ = assembled("link, backward", keys, :track)
  rng.shuffle(edit keys)
  var numbers = assembled("link, shuffled", keys, :track)
  time_queries(numbers, count, edit rng)

  confirm(linked(edit numbers, count - 1, 0))
  time_changes(edit numbers, count, edit rng)
  timed("all", 1, _ => confirm(numbers.all().size == 1))
  timed("chain", 1, _ => confirm(numbers.chain(0).keys.size == count))
  timed("successors", 1, _ => confirm(numbers.successors().size == count))
  confirm_loop(numbers, count)
  0
}

fn usage() -> u8 {
  Log.line("give the number of keys, which has to be at least 2")
  2
}
