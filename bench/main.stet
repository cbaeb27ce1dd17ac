// Times each kind of call on one long chain, and checks the answers as it goes. Its argument is the
// number of keys. With `weighted` after that, the links have weights.

import chains { Chains, Loops, Reach }
import random

fn timed(label: Str, calls: Int, work: fn(Int)) {
  start = Clock.monotonic()
  for call in 0..calls { work(call) }
  nanoseconds = (Clock.monotonic() - start).micros() * 1000 / calls
  Console.print("{label.pad_end(24)}{nanoseconds.with_commas().pad_start(13)} ns")
}

fn confirm(is_right: Bool) {
  if not is_right { panic("the answer is wrong") }
}

// Links each of these keys to the number after it.
fn assembled(label: Str, keys: [Int], loops: Loops, is_weighted: Bool) -> Chains<Int> {
  var numbers = Chains<Int>.new(loops)
  timed(label, keys.size, call => {
    key = keys[call]
    if is_weighted {
      numbers.link_weighted(key, key + 1, weight_from(key)) catch _ { confirm(false) }
    } else {
      confirm(linked(edit numbers, key, key + 1))
    }
  })

  confirm(numbers.length(0) == keys.size + 1)
  numbers
}

fn weight_from(key: Int) -> Int { key % 10 + 1 }

// The sum of the weights from 0 to this key.
fn weight_to(key: Int) -> Int { key / 10 * 55 + key % 10 * (key % 10 + 1) / 2 }

fn linked(edit numbers: Chains<Int>, from: Int, to: Int) -> Bool {
  numbers.link(from, to) catch _ { return false }
  true
}

// A yardstick for this machine, which test/million.sh holds the other times against.
fn time_lookups(count: Int, edit rng: random.Rng) {
  var plain = Map<Int, Int>()
  for key in 0..count { plain[key] = (key + 1) % count }

  // Each key depends on the last answer, so that the waits for memory don't overlap.
  var key = 0
  timed("lookup in a plain Map", count, _ => key = plain[(key + rng.below(count)) % count])
  confirm(key < count)
}

fn time_refusals(take numbers: Chains<Int>, count: Int, edit rng: random.Rng) {
  timed("clash and loop", count, _ => {
    confirm(not linked(edit numbers, rng.below(count - 1), count))
    confirm(not linked(edit numbers, count - 1, 0))
  })
}

// Takes all the links into a new container, and then small batches into that.
fn time_batches(numbers: Chains<Int>, count: Int, is_weighted: Bool) {
  var joined = Chains<Int>.new()
  timed("add_all of every link", 1, _ => confirm(added(edit joined, numbers) == count - 1))

  calls = count.ceil_div(10)
  timed("add_all of one link", calls, call => {
    key = count - 1 + call
    confirm(added(edit joined, batch_of([(key, key + 1)], is_weighted)) == 1)
  })

  // Neither link would close the loop without the other.
  last = count - 1 + calls
  detour = batch_of([(last, -1), (-1, 0)], is_weighted)
  timed("add_all of a loop", calls, _ => confirm(added(edit joined, detour) is none))
  confirm(joined.size == last and joined.distance(0, last) == last)
  confirm(joined.total(0) == if is_weighted { weight_to(last) } else { 0 })
}

fn batch_of(links: [(Int, Int)], is_weighted: Bool) -> Chains<Int> {
  var batch = Chains<Int>.new()
  for (from, to) in links {
    weight = if is_weighted { weight_from(from) } else { 0 }
    batch.link_weighted(from, to, weight) catch _ { confirm(false) }
  }

  batch
}

fn added(edit numbers: Chains<Int>, batch: Chains<Int>) -> Int? {
  numbers.add_all(batch) catch _ { return none }
}

fn time_queries(numbers: Chains<Int>, count: Int, edit rng: random.Rng) {
  timed("next and previous", count, _ => {
    key = rng.below(count - 1)
    confirm(numbers.next(key) == key + 1 and numbers.previous(key + 1) == key)
  })

  timed("first and last", count, _ => {
    key = rng.below(count)
    confirm(numbers.first(key) == 0 and numbers.last(key) == count - 1)
  })

  timed("jump", count, _ => {
    (from, to) = (rng.below(count), rng.below(count))
    confirm(numbers.jump(from, to - from) == to)
  })

  timed("distance", count, _ => {
    (from, to) = (rng.below(count), rng.below(count))
    confirm(numbers.distance(from, to) == to - from)
  })

  timed("place in the chain", count, _ => {
    key = rng.below(count)
    confirm(numbers.position(key) == key and numbers.length(key) == count)
    confirm(not numbers.is_loop(key))
  })

  timed("order of two keys", count, _ => {
    (a, b) = (rng.below(count), rng.below(count))
    confirm(numbers.comes_before(a, b) == (a < b) and numbers.in_same_chain(a, b))
  })
}

fn time_weights(edit numbers: Chains<Int>, count: Int, edit rng: random.Rng) {
  calls = count.ceil_div(10)
  timed("set_weight twice", calls, _ => {
    key = rng.below(count - 1)
    for weight in [99, weight_from(key)] {
      numbers.set_weight(key, weight) catch _ { confirm(false) }
    }
  })

  timed("weight", count, _ => {
    key = rng.below(count - 1)
    confirm(numbers.weight(key) == weight_from(key))
  })

  timed("total", count, _ => confirm(numbers.total(rng.below(count)) == weight_to(count - 1)))
  timed("between", count, _ => {
    (from, to) = (rng.below(count), rng.below(count))
    confirm(numbers.between(from, to) == weight_to(to) - weight_to(from))
  })

  timed("reach", calls, _ => {
    (from, to) = (rng.below(count), rng.below(count))
    confirm(numbers.reach(from, weight_to(to) - weight_to(from)) == Reach { key: to, left: 0 })
  })
}

// The keys make a loop, which each budget goes round billions of times.
fn time_laps(numbers: Chains<Int>, count: Int, edit rng: random.Rng) {
  lap = numbers.total(0)
  timed("reach round a loop", count.ceil_div(10), _ => {
    (from, to) = (rng.below(count), rng.between(1, count - 1))
    budget = (Int.max_value() / lap - 1) * lap + weight_to(to) - weight_to(from)
    confirm(to == count - 1 or numbers.reach(from, budget) == Reach { key: to, left: 0 })
  })
}

// The keys make a loop, so that any two of them are the ends of a run.
fn time_changes(edit numbers: Chains<Int>, count: Int, edit rng: random.Rng) {
  calls = count.ceil_div(10)
  timed("cut and link", calls, _ => {
    key = rng.below(count)
    confirm(numbers.cut_after(key) == (key + 1) % count and not numbers.is_loop(key))
    confirm(linked(edit numbers, key, (key + 1) % count))
  })

  timed("cut_before and link", calls, _ => {
    key = rng.below(count)
    confirm(numbers.cut_before((key + 1) % count) == key)
    confirm(linked(edit numbers, key, (key + 1) % count))
  })

  timed("remove and put back", calls, _ => {
    key = rng.below(count)
    numbers.remove(key)
    numbers.splice_before((key + 1) % count, key, key) catch _ { confirm(false) }
  })

  timed("splice_out and put back", calls, _ => {
    first = rng.below(count)
    last = (first + rng.below(count - 1)) % count
    numbers.splice_out(first, last) catch _ { confirm(false) }
    numbers.splice_before((last + 1) % count, first, last) catch _ { confirm(false) }
  })

  timed("reverse", calls, _ => numbers.reverse(rng.below(count)))
  timed("reverse_run", calls, _ => {
    numbers.reverse_run(rng.below(count), rng.below(count)) catch _ { confirm(false) }
  })

  timed("splice_after", calls, _ => {
    (anchor, first, last) = (rng.below(count), rng.below(count), rng.below(count))

    // The anchor is outside one of the two runs that these keys bound, unless it's one of them.
    numbers.splice_after(anchor, first, last) catch _ {
      numbers.splice_after(anchor, last, first) catch _ {
        confirm(anchor == first or anchor == last or first == last)
      }
    }
  })
}

// Follows the plain links once round the loop, and compares each jump, distance and sum with that.
fn confirm_loop(numbers: Chains<Int>, count: Int) {
  successors = numbers.successors()
  var key = 0, sum = 0
  for steps in 0..count {
    confirm(numbers.jump(0, steps) == key and numbers.distance(0, key) == steps)
    confirm(numbers.between(0, key) == sum)
    sum += numbers.weight(key) else panic("every key of a loop has a link")
    key = successors[key]
  }

  confirm(key == 0 and numbers.is_loop(0) and numbers.size == count)
  confirm(numbers.total(0) == sum)
}

fn main() -> u8 {
  (argument, is_weighted) = match Env.args() {
    [number] => (number, false)
    [number, "weighted"] => (number, true)
    else => return usage()
  }

  count = argument.to_int() else return usage()
  if count < 2 { return usage() }

  var rng = random.new(1), keys = List.filled_by(count - 1, key => key)
  time_lookups(count, edit rng)
  time_refusals(assembled("link, in order", keys, :refuse, is_weighted), count, edit rng)
  keys.reverse()
  _ = assembled("link, backward", keys, :track, is_weighted)
  rng.shuffle(edit keys)
  var numbers = assembled("link, shuffled", keys, :track, is_weighted)
  time_queries(numbers, count, edit rng)
  time_batches(numbers, count, is_weighted)
  if is_weighted { time_weights(edit numbers, count, edit rng) }

  confirm(linked(edit numbers, count - 1, 0))
  if is_weighted { time_laps(numbers, count, edit rng) }
  time_changes(edit numbers, count, edit rng)
  timed("all", 1, _ => confirm(numbers.all().size == 1))
  timed("chain", 1, _ => confirm(numbers.chain(0).keys.size == count))
  timed("successors", 1, _ => confirm(numbers.successors().size == count))
  confirm_loop(numbers, count)
  0
}

fn usage() -> u8 {
  Log.line("give the number of keys, which has to be at least 2, and then `weighted` if you like")
  2
}
