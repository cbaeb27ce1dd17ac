// A slow, obvious model of the package: a plain Map of successors, whose links are followed one by
// one, and a plain Map of their weights. It calls none of the package's code. model_steps.tests
// drives it beside the package, and model_comparisons.tests has the tests.

import chains { Chain, Link, LinkError, Loops, Reach, RunError, WeightError }
import ./helpers { limit }

// With few keys, generated steps often clash, close loops and meet in one chain.
pub const key_count = 7

pub data Model {
  loops: Loops,
  successors: Map<Int, Int> = Map(),
  weights: Map<(Int, Int), Int> = Map(),
}

pub type Refusal = of_link(LinkError<Int>) | of_weight(WeightError<Int>)

pub fn Model.next(self, key: Int) -> Int? { @successors.get(key) }

pub fn Model.previous(self, key: Int) -> Int? {
  for from, to in @successors {
    if to == key { return from }
  }

  none
}

pub fn Model.jump(self, key: Int, steps: Int) -> Int? {
  var at = key
  for _ in 0..steps.abs() {
    at = try (if steps > 0 { @next(at) } else { @previous(at) })
  }

  at
}

pub fn Model.distance(self, from: Int, to: Int) -> Int? {
  for direction in [1, -1] {
    for steps in 0..key_count {
      if @jump(from, direction * steps) == to { return direction * steps }
    }
  }

  none
}

// The key that a walk in this direction stops at.
pub fn Model.end(self, key: Int, direction: Int) -> Int? {
  var at = key
  for _ in 0..key_count { at = @jump(at, direction) else return at }
  none
}

pub fn Model.position(self, key: Int) -> Int? { @distance(try @end(key, -1), key) }

pub fn Model.length(self, key: Int) -> Int {
  List.filled_by(key_count, other => @distance(key, other)).count(steps => steps is not none)
}

pub fn Model.is_loop(self, key: Int) -> Bool {
  any steps in 1..=key_count { @jump(key, steps) == key }
}

pub fn Model.comes_before(self, a: Int, b: Int) -> Bool {
  @end(a, 1) is not none and any steps in 1..key_count { @jump(a, steps) == b }
}

pub fn Model.chain(self, key: Int) -> Chain<Int> {
  start = @end(key, -1) else key
  keys = List.filled_by(@length(key), steps => @jump(start, steps)).filter_map(found => found)
  Chain { keys, is_loop: @is_loop(key) }
}

pub fn Model.weight(self, key: Int) -> Int? { @weights[(key, try @next(key))] }

// The weight of the link that a walk in this direction takes next.
fn Model.toll(self, key: Int, direction: Int) -> Int? {
  @weight(if direction > 0 { key } else { try @previous(key) })
}

pub fn Model.total(self, key: Int) -> Int { @chain(key).keys.sum(member => @weight(member) else 0) }

pub fn Model.between(self, from: Int, to: Int) -> Int? {
  steps = try @distance(from, to)
  var sum = 0
  for done in 0..steps.abs() {
    sum += try @toll(try @jump(from, done * steps.sign()), steps.sign())
  }

  sum * steps.sign()
}

pub fn Model.reach(self, key: Int, budget: Int) -> Reach<Int>? {
  direction = if budget < 0 { -1 } else { 1 }
  var at = key, left = budget
  if @is_loop(key) {
    if @total(key) == 0 { return none }

    // Only a budget that's too large to walk has its laps taken off.
    if not -100 < budget < 100 { left %= @total(key) }
  }

  while @toll(at, direction) is some(toll)
      and (if budget < 0 { -toll >= left } else { toll <= left }) {
    left -= direction * toll
    at = try @jump(at, direction)
  }

  Reach { key: at, left }
}

pub fn Model.link(edit self, from: Int, to: Int) -> LinkError<Int>? {
  if @next(from) == to { return none }
  if @next(from) is some(other) { return :has_successor(Link { from, to: other }) }
  if @previous(to) is some(other) { return :has_predecessor(Link { from: other, to }) }
  if @loops is :refuse and @distance(to, from) is not none {
    return :closes_loop(Link { from, to })
  }

  @successors[from] = to
  @weights[(from, to)] = 0
  none
}

pub fn Model.link_weighted(edit self, from: Int, to: Int, weight: Int) -> Refusal? {
  if @weights.get((from, to)) is some(existing) and existing != weight {
    return :of_weight(:has_weight(Link { from, to }, existing))
  }

  var linked = copy self
  if linked.link(from, to) is some(problem) { return :of_link(problem) }
  if linked.set_weight(from, weight) is some(refusal) { return refusal }
  self = linked
  none
}

pub fn Model.set_weight(edit self, key: Int, weight: Int) -> Refusal? {
  next = @next(key) else return :of_weight(:no_link(key))
  if weight < 0 { return :of_weight(:negative(weight)) }
  var changed = copy @weights
  changed[(key, next)] = weight
  if changed.values().sum() > limit { return :of_weight(:past_limit(weight)) }
  @weights = changed
  none
}

// Takes links in by making them one by one. Returns how many were new, or none if any is refused.
pub fn Model.add_all(edit self, other: Model) -> Int? {
  var joined = copy self
  for (from, to), weight in other.weights {
    if joined.link_weighted(from, to, weight) is not none { return none }
  }

  count = joined.successors.size - @successors.size
  self = joined
  count
}

// Every refusal that taking links in may give, since the order of the links isn't promised.
pub fn Model.refusals_of(self, other: Model) -> List<Refusal> {
  var clashes = List<Refusal>(), joined = copy self
  for (from, to), weight in other.weights {
    var alone = Model { ..self, loops: :track }
    if alone.link_weighted(from, to, weight) is some(clash)
        and clash is not :of_weight(:past_limit(_)) {
      clashes.push(clash)
    }

    joined.successors[from] = to
  }

  if not clashes.is_empty() { return clashes }
  new = other.successors.filter((from, _) => @next(from) is none)
  looped = new.filter((from, _) => joined.is_loop(from))
  if @loops is :refuse and not looped.is_empty() {
    return looped.map((from, to) => :of_link(:closes_loop(Link { from, to })))
  }

  [:of_weight(:past_limit(new.map((from, to) => other.weights[(from, to)]).sum()))]
}

// Removes a link's weight and returns it, if there's such a link.
fn Model.take_weight(edit self, from: Int?, to: Int?) -> ignorable Int? {
  @weights.swap_remove((try from, try to))
}

pub fn Model.cut_after(edit self, key: Int) -> Int? {
  @take_weight(key, @next(key))
  @successors.swap_remove(key)
}

pub fn Model.cut_before(edit self, key: Int) -> Int? {
  previous = try @previous(key)
  _ = @cut_after(previous)
  previous
}

// Turns around the weights of the links that are among these keys.
fn Model.turn_weights(edit self, keys: [Int]) {
  @weights = Map.of_pairs(@weights.map(((from, to), weight) => {
    (if keys.has(from) and keys.has(to) { (to, from) } else { (from, to) }, weight)
  }))
}

pub fn Model.reverse(edit self, key: Int) {
  @turn_weights(@chain(key).keys)
  @successors = Map.of_pairs(@successors.map((from, to) => {
    if @distance(key, from) is none { (from, to) } else { (to, from) }
  }))
}

fn Model.run(self, first: Int, last: Int) -> List<Int>? {
  var keys: List<Int> = [first]
  while not keys.has(last) {
    next = try @next(keys[keys.size - 1])
    if next == first { return none }
    keys.push(next)
  }

  keys
}

// Replaces the links of the chain that has `key` with links along the list that `change` leaves.
// A loop stays a loop.
fn Model.rewrite(edit self, key: Int, change: fn(edit List<Int>)) {
  is_loop = @is_loop(key)
  var keys = @chain(key).keys
  for member in keys { @successors.swap_remove(member) }
  change(edit keys)
  @link_along(keys)
  if is_loop and keys.last() is some(last) { @successors[last] = keys[0] }
}

fn Model.link_along(edit self, keys: [Int]) {
  for at in 1..keys.size { @successors[keys[at - 1]] = keys[at] }
}

pub fn Model.splice_out(edit self, first: Int, last: Int) -> RunError? {
  run = @run(first, last) else return :not_a_run
  (before, after) = (@previous(first), @next(last))
  (into, out) = (@take_weight(before, first), @take_weight(last, after))
  if before is some(from) and after is some(to) and into is some(a) and out is some(b) {
    @weights[(from, to)] = a + b
  }

  @rewrite(first, keys => keys.retain(key => not run.has(key)))
  @link_along(run)
  none
}

// Moves a run to the anchor's position plus `offset`, so 0 is before the anchor and 1 is after it.
pub fn Model.splice(edit self, anchor: Int, offset: Int, first: Int, last: Int) -> RunError? {
  run = @run(first, last) else return :not_a_run
  if run.has(anchor) { return :anchor_in_run }
  was = copy self
  _ = @splice_out(first, last)
  if offset == 1 {
    if @next(anchor) is some(next) and @take_weight(anchor, next) is some(displaced) {
      @weights[(last, next)] = displaced
    }

    @weights[(anchor, first)] = 0
  } else {
    if @previous(anchor) is some(previous) and @take_weight(previous, anchor) is some(displaced) {
      @weights[(previous, first)] = displaced
    }

    @weights[(last, anchor)] = 0
  }

  @rewrite(anchor, keys => {
    at = (keys.find(anchor) else panic("a key is in its own chain")) + offset
    keys = keys[..at] + run + keys[at..]
  })

  if @successors == was.successors { @weights = was.weights }
  none
}

pub fn Model.reverse_run(edit self, first: Int, last: Int) -> RunError? {
  run = @run(first, last) else return :not_a_run
  if @previous(first) is some(before)
      and before != last
      and @take_weight(before, first) is some(into) {
    @weights[(before, last)] = into
  }

  if @next(last) is some(after) and after != first and @take_weight(last, after) is some(out) {
    @weights[(first, after)] = out
  }

  @turn_weights(run)
  @rewrite(first, keys => {
    at = keys.find(first) else panic("a key is in its own chain")
    keys[at..at + run.size].reverse()
  })

  none
}
