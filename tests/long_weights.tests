// Compares the weights of long chains with a plain Map of each link's weight. The other tests judge
// the links themselves, so this follows the package's own.

import chains { Chains, Reach }
import random { Rng }
import ./helpers { limit }

// A container, and a record of what each of its links should weigh.
type Ledger { chains: Chains<Int>, weights: Map<(Int, Int), Int> = Map(), count: Int, rng: Rng }

// Many weights are 0, and the others are either small or huge.
fn Ledger.any_weight(edit self) -> Int {
  if @rng.chance(0.4) { return 0 }
  @rng.below(if @rng.chance(0.5) { 10 } else { limit / @count / 4 })
}

fn Ledger.key_near(edit self, key: Int) -> Int {
  if @rng.below(8) == 0 { return @rng.below(@count) }
  steps = @rng.below(1 << @rng.below(@count.bit_width() + 1))
  @chains.jump(key, steps) else @chains.last(key) else key
}

fn Ledger.link(edit self, from: Int, to: Int) {
  weight = @any_weight()
  @chains.link_weighted(from, to, weight) catch _ { return }
  @weights[(from, to)] = weight
}

fn Ledger.set_weight(edit self, key: Int) {
  weight = @any_weight()
  @chains.set_weight(key, weight) catch _ { return }
  @weights[(key, @chains.next(key) else panic("it has a link"))] = weight
}

// The links along a run, and the one that closes it if it's a whole loop.
fn Ledger.links_of(self, first: Int, last: Int) -> List<(Int, Int)> {
  var links = List<(Int, Int)>(), at = first
  while @chains.next(at) is some(next) and (at != last or next == first) {
    links.push((at, next))
    if at == last { break }
    at = next
  }

  links
}

// The links of a key's chain from its first key, or of its loop from that key.
fn Ledger.links_around(self, key: Int) -> List<(Int, Int)> {
  @links_of(@chains.first(key) else key, @chains.last(key) else @chains.previous(key) else key)
}

fn Ledger.turn(edit self, links: [(Int, Int)]) {
  turned = links.map(((from, to)) => ((to, from), @weights[(from, to)]))
  for (link, weight) in turned { @weights[link] = weight }
}

fn Ledger.reverse_run(edit self, first: Int, last: Int) {
  if (@chains.distance(first, last) else -1) < 0 { return }
  into = @chains.previous(first).map(before => (before, @weights[(before, first)]))
  out = @chains.next(last).map(after => (after, @weights[(last, after)]))
  @turn(@links_of(first, last))
  if into is some((before, weight)) and before != last { @weights[(before, last)] = weight }
  if out is some((after, weight)) and after != first { @weights[(first, after)] = weight }
  @chains.reverse_run(first, last)
}

// Moves a run next to an anchor, or with none, just takes it out.
fn Ledger.splice(edit self, anchor: Int?, is_after: Bool, first: Int, last: Int) {
  (before, after) = (@chains.previous(first), @chains.next(last))
  {
    match anchor {
      none => @chains.splice_out(first, last)
      some(key) if is_after => @chains.splice_after(key, first, last)
      some(key) => @chains.splice_before(key, first, last)
    }
  } catch _ {
    return
  }

  if anchor is not none and anchor == (if is_after { before } else { after }) { return }
  if before is some(from) and after is some(to) and from != last {
    @weights[(from, to)] = @weights[(from, first)] + @weights[(last, to)]
  }

  key = anchor else return
  if is_after {
    if @chains.next(last) is some(next) { @weights[(last, next)] = @weights[(key, next)] }
    @weights[(key, first)] = 0
  } else {
    if @chains.previous(first) is some(from) { @weights[(from, first)] = @weights[(from, key)] }
    @weights[(last, key)] = 0
  }
}

// Makes one change, and returns a key that it was about.
fn Ledger.change(edit self) -> Int {
  a = @rng.below(@count)
  b = @key_near(a)
  c = @key_near(b)
  match @rng.below(12) {
    0..=3 => @link(@chains.last(a) else a, @chains.first(b) else b)
    4 => _ = if @rng.chance(0.5) { @chains.cut_after(b) } else { @chains.cut_before(b) }
    5 => @set_weight(b)
    6 => {
      @turn(@links_around(a))
      @chains.reverse(a)
    }
    7 | 8 => @reverse_run(a, b)
    9 => @splice(none, false, a, b)
    else => @splice(c, @rng.chance(0.5), a, b)
  }

  if @rng.chance(0.5) { a } else { c }
}

// Follows a key's chain, and compares the weights and sums along the way.
fn Ledger.walk(edit self, key: Int) {
  links = @links_around(key)
  weights = links.map(link => @weights[link])
  expect links.map(((from, _)) => @chains.weight(from)) == weights.map(weight => some(weight))
  expect @chains.total(key) == weights.sum()
  if links.is_empty() { return }

  is_loop = @chains.is_loop(key)
  for _ in 0..4 {
    start = @rng.below(links.size)
    end = start + @rng.below(links.size - start)
    sum = weights[start..end].sum()
    expect @chains.between(links[start].0, links[end].0) == sum
    expect @chains.between(links[end].0, links[start].0)
      == if is_loop and start != end { weights.sum() - sum } else { -sum }

    budget = sum + @rng.between(-1, 1)
    expect @chains.reach(links[start].0, budget) == @walked(links[start].0, budget)
    expect @chains.reach(links[end].0, -budget) == @walked(links[end].0, -budget)
  }
}

fn Ledger.walked(self, key: Int, budget: Int) -> Reach<Int>? {
  if @chains.is_loop(key) and @chains.total(key) == 0 { return none }
  var at = key, left = budget.abs()
  while @chains.jump(at, if budget < 0 { -1 } else { 1 }) is some(next) {
    weight = @weights[if budget < 0 { (next, at) } else { (at, next) }]
    if weight > left { break }
    (at, left) = (next, left - weight)
  }

  Reach { key: at, left: left * budget.sign() }
}

// Half of the links are made before the container has any weight.
fn compare(count: Int, changes: Int, changes_per_walk: Int, seed: u32) {
  var ledger = Ledger { chains: Chains.new(:track), count, rng: random.new(seed) }
  var order = List.filled_by(count, key => key)
  ledger.rng.shuffle(edit order)
  for key in order[..count / 2] {
    ledger.chains.link(key, (key + 1) % count)
    ledger.weights[(key, (key + 1) % count)] = 0
  }

  for key in order[count / 2..] { ledger.link(key, (key + 1) % count) }
  for done in 0..changes {
    key = ledger.change()
    if done % changes_per_walk == 0 { ledger.walk(key) }
  }
}

test "chains of dozens of keys have the weights that they should" (size: u8, seed: u32) {
  compare(count: 10 + Int(size), changes: 200, changes_per_walk: 1, seed)
}

test "chains of thousands of keys have the weights that they should" {
  set_time_limit(120s)
  compare(count: each(1000, 40_000), changes: 2000, changes_per_walk: 10, seed: 1)
}
