// Times a caller that links shuffled keys, asks about them, changes them and lists them. Its
// arguments are the kind of key, which is `numbers` or `parts`, and the number of keys.
//
// Half of the keys are in chains of 2 to 12, and the rest are in four chains and one loop of equal
// length. Only the caller's loops are timed, and not the making of their input. The times go to
// standard error, so standard output has just a checksum of the answers.

import chains { Chains }
import random { Rng }

const questions_per_key = 3
const questions_per_change = 10
const changes_per_batch = 5000
const long_chains = 5

type Question<K: Owned> =
  | first(K)
  | last(K)
  | next(K)
  | previous(K)
  | jump(K, Int)
  | distance(K, K)
  | order(K, K)

type Change<K: Owned> =
  | cut_and_link(K)
  | splice_within(K, K, K)
  | splice_across(K, Int, K)
  | reverse(K)
  | reverse_run(K, K)

// Keys are made from indexes. Each chain starts out as a group of consecutive ones.
type Group { start: Int, size: Int }

// The last group is the loop.
type Layout { count: Int, groups: List<Group> }

fn Layout.new(count: Int, edit rng: Rng) -> Layout {
  long_size = count / 2 / long_chains
  short_count = count - long_chains * long_size
  var groups = List<Group>(), start = 0
  while start < short_count {
    left = short_count - start
    size = if left <= 12 { left } else { rng.between(2, min(12, left - 2)) }
    groups.push(Group { start, size })
    start += size
  }

  for long in 0..long_chains {
    groups.push(Group { start: short_count + long * long_size, size: long_size })
  }

  Layout { count, groups }
}

fn Layout.group_of(self, index: Int) -> Group {
  @groups[@groups.partition_point(group => group.start <= index) - 1]
}

fn Group.pick(self, edit rng: Rng) -> Int { @start + rng.below(@size) }

fn Layout.shuffled_links(self, edit rng: Rng) -> List<(u32, u32)> {
  var links = List<(u32, u32)>()
  for group in @groups {
    for index in group.start + 1..group.start + group.size {
      links.push((u32(index - 1), u32(index)))
    }
  }

  links.push((u32(@count - 1), u32(@group_of(@count - 1).start)))
  rng.shuffle(edit links)
  links
}

fn Layout.question<K: Owned>(self, edit rng: Rng, key_of: fn(Int) -> K) -> Question<K> {
  index = rng.below(@count)
  group = @group_of(index)
  other = if rng.below(10) == 0 { rng.below(@count) } else { group.pick(edit rng) }
  match rng.below(8) {
    0 => :first(key_of(index))
    1 => :last(key_of(index))
    2 => :next(key_of(index))
    3 => :previous(key_of(index))
    4 | 5 => :jump(key_of(index), rng.between(-group.size, group.size))
    6 => :distance(key_of(index), key_of(other))
    else => :order(key_of(index), key_of(other))
  }
}

// One splice in ten takes a few keys to another chain, so the chains stay near their sizes.
fn Layout.change<K: Owned>(self, edit rng: Rng, key_of: fn(Int) -> K) -> Change<K> {
  index = rng.below(@count)
  group = @group_of(index)
  (second, third) = (group.pick(edit rng), group.pick(edit rng))
  match rng.below(30) {
    0..=9 => :cut_and_link(key_of(index))
    10..=18 => :splice_within(key_of(index), key_of(second), key_of(third))
    19 => :splice_across(key_of(index), rng.below(3), key_of(rng.below(@count)))
    20..=24 => :reverse(key_of(index))
    else => :reverse_run(key_of(index), key_of(second))
  }
}

fn answer<K: Key + Copy + Owned>(
  chains: Chains<K>,
  question: Question<K>,
  digest: fn(K) -> Int,
) -> Int {
  found = match question {
    :first(key) => chains.first(key)
    :last(key) => chains.last(key)
    :next(key) => chains.next(key)
    :previous(key) => chains.previous(key)
    :jump(key, steps) => chains.jump(key, steps)
    :distance(from, to) => return chains.distance(from, to) else -1
    :order(a, b) => return Int(chains.comes_before(a, b))
  }

  if found is some(key) { digest(key) } else { -1 }
}

// Returns false if the change was refused, or there was nothing to cut.
fn apply<K: Key + Copy + Owned>(edit chains: Chains<K>, change: Change<K>) -> Bool {
  match change {
    // An open chain's two parts change places, and the loop closes again.
    :cut_and_link(key) => {
      next = chains.cut_after(key) else return false
      last = chains.last(next) else panic("a cut leaves no loop")
      first = chains.first(key) else panic("a cut leaves no loop")
      chains.link(last, first) catch _ { return false }
    }
    :splice_within(a, b, c) => {
      if chains.comes_before(b, a) { return splice(edit chains, b, a, c) }
      return splice(edit chains, a, b, c)
    }
    :splice_across(first, steps, anchor) => {
      last = chains.jump(first, steps) else first
      chains.splice_before(anchor, first, last) catch _ { return false }
    }
    :reverse(key) => chains.reverse(key)
    :reverse_run(a, b) => {
      chains.reverse_run(a, b) catch _ {
        chains.reverse_run(b, a) catch _ { return false }
      }
    }
  }

  true
}

// If the anchor turns out to be in the run, the run ends there instead, and moves past `last`.
fn splice<K: Key + Copy + Owned>(edit chains: Chains<K>, first: K, last: K, anchor: K) -> Bool {
  chains.splice_after(anchor, first, last) catch _ {
    chains.splice_after(last, first, anchor) catch _ { return false }
  }

  true
}

fn timed(edit total: Duration, work: fn()) {
  start = Clock.monotonic()
  work()
  total += Clock.monotonic() - start
}

// Returns a checksum of every answer.
fn run<K: Key + Copy + Owned>(count: Int, key_of: fn(Int) -> K, digest: fn(K) -> Int) -> Int {
  var rng = random.new(1), chains = Chains<K>.new(loops: :track), sum = 0
  var linking = 0s, asking = 0s, listing = 0s
  layout = Layout.new(count, edit rng)
  links = layout.shuffled_links(edit rng)
  for batch in links.chunks(changes_per_batch * questions_per_change) {
    pairs = batch.map(((from, to)) => (key_of(from), key_of(to)))
    timed(edit linking, () => {
      for (from, to) in pairs {
        chains.link(from, to) catch _ { panic("no two links clash") }
      }
    })
  }

  var changes_left = count * questions_per_key / questions_per_change
  while changes_left > 0 {
    changes =
      List.filled_by(min(changes_left, changes_per_batch), _ => { layout.change(edit rng, key_of) })

    questions = List.filled_by(changes.size * questions_per_change, _ => {
      layout.question(edit rng, key_of)
    })

    changes_left -= changes.size
    timed(edit asking, () => {
      for at, change in changes {
        for question in questions.chunk(at, questions_per_change) {
          sum += answer(chains, question, digest)
        }

        sum += Int(apply(edit chains, change))
      }
    })
  }

  // The chains come in no particular order, and a loop may start anywhere.
  timed(edit listing, () => {
    for chain in chains.all() {
      for at, key in chain.keys {
        sum += digest(key) * (if chain.is_loop { 1 } else { at % 7 })
      }
    }
  })

  Log.line("links {linking.ms()} ms, questions and changes {asking.ms()} ms")
  Log.line("listing {listing.ms()} ms, in all {(linking + asking + listing).ms()} ms")
  sum
}

// A different number of up to nine digits for each index below a billion.
fn serial_number(index: Int) -> Int { index * 387_420_489 % 1_000_000_000 }

fn part_number(index: Int) -> Text {
  prefix = ["P-", "PN-", "ASM-"][index % 3]
  "{prefix}{serial_number(index).zero_pad(9)}"
}

fn main() -> u8 {
  [kind, argument] = Env.args() else return usage()
  count = argument.to_int() else return usage()
  if not 20 <= count <= 1_000_000_000 { return usage() }

  sum = match kind {
    "numbers" => run(count, serial_number, key => key)
    "parts" => run(count, part_number, key => Int(key.bytes.le16(key.size - 2) else 0))
    else => return usage()
  }

  Console.print("{sum}")
  0
}

fn usage() -> u8 {
  Log.line("give `numbers` or `parts`, and then a number of keys from 20 to a billion")
  2
}
