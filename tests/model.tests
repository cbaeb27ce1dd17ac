// Compares the package with a plain Map of successors, whose links are followed one by one, and a
// plain Map of their weights.

import chains { Chain, Chains, Link, LinkError, Loops, Reach, RunError, WeightError }
import ./helpers { limit, refusal }

// With few keys, generated steps often clash, close loops and meet in one chain.
const key_count = 7

type Name = Int where 0 <= it < key_count

// A generated weight is picked from these, so that many are 0, and a few together meet the limit.
const weights: List<Int> = [0, 1, 2, 5, -1, limit / 2, limit / 2 - 1, limit, limit + 1]

type Pick = Int where 0 <= it < 9

type Step =
  | link(Name, Name)
  | link_weighted(Name, Name, Pick)
  | set_weight(Name, Pick)
  | cut_after(Name)
  | cut_before(Name)
  | reverse(Name)
  | reverse_run(Name, Name)
  | remove(Name)
  | splice_out(Name, Name)
  | splice_after(Name, Name, Name)
  | splice_before(Name, Name, Name)

type Model {
  loops: Loops,
  successors: Map<Int, Int> = Map(),
  weights: Map<(Int, Int), Int> = Map(),
}

type Refusal = of_link(LinkError<Int>) | of_weight(WeightError<Int>)

// The refusal of a call that can fail in either way, as a value that the model can return too.
fn Refusal.of(call: fn() fails LinkError<Int> | WeightError<Int>) -> Refusal? {
  match try refusal(call) {
    LinkError(clash) => :of_link(clash)
    WeightError(wrong) => :of_weight(wrong)
  }
}

fn Model.next(self, key: Int) -> Int? { @successors.get(key) }

fn Model.previous(self, key: Int) -> Int? {
  for from, to in @successors {
    if to == key { return from }
  }

  none
}

fn Model.jump(self, key: Int, steps: Int) -> Int? {
  var at = key
  for _ in 0..steps.abs() {
    at = try (if steps > 0 { @next(at) } else { @previous(at) })
  }

  at
}

fn Model.distance(self, from: Int, to: Int) -> Int? {
  for direction in [1, -1] {
    for steps in 0..key_count {
      if @jump(from, direction * steps) == to { return direction * steps }
    }
  }

  none
}

// The key that a walk in this direction stops at.
fn Model.end(self, key: Int, direction: Int) -> Int? {
  var at = key
  for _ in 0..key_count { at = @jump(at, direction) else return at }
  none
}

fn Model.position(self, key: Int) -> Int? { @distance(try @end(key, -1), key) }

fn Model.length(self, key: Int) -> Int {
  List.filled_by(key_count, other => @distance(key, other)).count(steps => steps is not none)
}

fn Model.is_loop(self, key: Int) -> Bool {
  any steps in 1..=key_count { @jump(key, steps) == key }
}

fn Model.comes_before(self, a: Int, b: Int) -> Bool {
  @end(a, 1) is not none and any steps in 1..key_count { @jump(a, steps) == b }
}

fn Model.chain(self, key: Int) -> Chain<Int> {
  start = @end(key, -1) else key
  keys = List.filled_by(@length(key), steps => @jump(start, steps)).filter_map(found => found)
  Chain { keys, is_loop: @is_loop(key) }
}

fn Model.weight(self, key: Int) -> Int? { @weights[(key, try @next(key))] }

// The weight of the link that a walk in this direction takes next.
fn Model.toll(self, key: Int, direction: Int) -> Int? {
  @weight(if direction > 0 { key } else { try @previous(key) })
}

fn Model.total(self, key: Int) -> Int { @chain(key).keys.sum(member => @weight(member) else 0) }

fn Model.between(self, from: Int, to: Int) -> Int? {
  steps = try @distance(from, to)
  var sum = 0
  for done in 0..steps.abs() {
    sum += try @toll(try @jump(from, done * steps.sign()), steps.sign())
  }

  sum * steps.sign()
}

fn Model.reach(self, key: Int, budget: Int) -> Reach<Int>? {
  direction = if budget < 0 { -1 } else { 1 }
  var at = key, left = budget
  if @is_loop(key) {
    if @total(key) == 0 { return none }

    // Only a budget that's too large to walk has its laps taken off.
    if not -100 < budget < 100 { left %= @total(key) }
  }

  while @toll(at, direction) is some(toll)
      and (if budget < 0 { -toll >= left } else { toll <= left }) {
    left -= direction * toll
    at = try @jump(at, direction)
  }

  Reach { key: at, left }
}

fn Model.link(edit self, from: Int, to: Int) -> LinkError<Int>? {
  if @next(from) == to { return none }
  if @next(from) is some(other) { return :has_successor(Link { from, to: other }) }
  if @previous(to) is some(other) { return :has_predecessor(Link { from: other, to }) }
  if @loops is :refuse and @distance(to, from) is not none {
    return :closes_loop(Link { from, to })
  }

  @successors[from] = to
  @weights[(from, to)] = 0
  none
}

fn Model.link_weighted(edit self, from: Int, to: Int, weight: Int) -> Refusal? {
  if @weights.get((from, to)) is some(existing) and existing != weight {
    return :of_weight(:has_weight(Link { from, to }, existing))
  }

  var linked = copy self
  if linked.link(from, to) is some(problem) { return :of_link(problem) }
  if linked.set_weight(from, weight) is some(refusal) { return refusal }
  self = linked
  none
}

fn Model.set_weight(edit self, key: Int, weight: Int) -> Refusal? {
  next = @next(key) else return :of_weight(:no_link(key))
  if weight < 0 { return :of_weight(:negative(weight)) }
  var changed = copy @weights
  changed[(key, next)] = weight
  if changed.values().sum() > limit { return :of_weight(:past_limit(weight)) }
  @weights = changed
  none
}

// Removes a link's weight and returns it, if there's such a link.
fn Model.take_weight(edit self, from: Int?, to: Int?) -> ignorable Int? {
  @weights.swap_remove((try from, try to))
}

fn Model.cut_after(edit self, key: Int) -> Int? {
  @take_weight(key, @next(key))
  @successors.swap_remove(key)
}

fn Model.cut_before(edit self, key: Int) -> Int? {
  previous = try @previous(key)
  _ = @cut_after(previous)
  previous
}

// Turns around the weights of the links that are among these keys.
fn Model.turn_weights(edit self, keys: [Int]) {
  @weights = Map.of_pairs(@weights.map(((from, to), weight) => {
    (if keys.has(from) and keys.has(to) { (to, from) } else { (from, to) }, weight)
  }))
}

fn Model.reverse(edit self, key: Int) {
  @turn_weights(@chain(key).keys)
  @successors = Map.of_pairs(@successors.map((from, to) => {
    if @distance(key, from) is none { (from, to) } else { (to, from) }
  }))
}

fn Model.run(self, first: Int, last: Int) -> List<Int>? {
  var keys: List<Int> = [first]
  while not keys.has(last) {
    next = try @next(keys[keys.size - 1])
    if next == first { return none }
    keys.push(next)
  }

  keys
}

// Replaces the links of the chain that has `key` with links along the list that `change` leaves.
// A loop stays a loop.
fn Model.rewrite(edit self, key: Int, change: fn(edit List<Int>)) {
  is_loop = @is_loop(key)
  var keys = @chain(key).keys
  for member in keys { @successors.swap_remove(member) }
  change(edit keys)
  @link_along(keys)
  if is_loop and keys.last() is some(last) { @successors[last] = keys[0] }
}

fn Model.link_along(edit self, keys: [Int]) {
  for at in 1..keys.size { @successors[keys[at - 1]] = keys[at] }
}

fn Model.splice_out(edit self, first: Int, last: Int) -> RunError? {
  run = @run(first, last) else return :not_a_run
  (before, after) = (@previous(first), @next(last))
  (into, out) = (@take_weight(before, first), @take_weight(last, after))
  if before is some(from) and after is some(to) and into is some(a) and out is some(b) {
    @weights[(from, to)] = a + b
  }

  @rewrite(first, keys => keys.retain(key => not run.has(key)))
  @link_along(run)
  none
}

// Moves a run to the anchor's position plus `offset`, so 0 is before the anchor and 1 is after it.
fn Model.splice(edit self, anchor: Int, offset: Int, first: Int, last: Int) -> RunError? {
  run = @run(first, last) else return :not_a_run
  if run.has(anchor) { return :anchor_in_run }
  was = copy self
  _ = @splice_out(first, last)
  if offset == 1 {
    if @next(anchor) is some(next) and @take_weight(anchor, next) is some(displaced) {
      @weights[(last, next)] = displaced
    }

    @weights[(anchor, first)] = 0
  } else {
    if @previous(anchor) is some(previous) and @take_weight(previous, anchor) is some(displaced) {
      @weights[(previous, first)] = displaced
    }

    @weights[(last, anchor)] = 0
  }

  @rewrite(anchor, keys => {
    at = (keys.find(anchor) else panic("a key is in its own chain")) + offset
    keys = keys[..at] + run + keys[at..]
  })

  if @successors == was.successors { @weights = was.weights }
  none
}

fn Model.reverse_run(edit self, first: Int, last: Int) -> RunError? {
  run = @run(first, last) else return :not_a_run
  if @previous(first) is some(before)
      and before != last
      and @take_weight(before, first) is some(into) {
    @weights[(before, last)] = into
  }

  if @next(last) is some(after) and after != first and @take_weight(last, after) is some(out) {
    @weights[(first, after)] = out
  }

  @turn_weights(run)
  @rewrite(first, keys => {
    at = keys.find(first) else panic("a key is in its own chain")
    keys[at..at + run.size].reverse()
  })

  none
}

fn take_step(edit real: Chains<Int>, edit model: Model, step: Step) {
  match step {
    :link(from, to) => expect refusal(() => real.link(from, to)) == model.link(from, to)
    :link_weighted(from, to, pick) => {
      error = Refusal.of(() => real.link_weighted(from, to, weights[pick]))
      expect error == model.link_weighted(from, to, weights[pick])
    }
    :set_weight(key, pick) => {
      error = Refusal.of(() => real.set_weight(key, weights[pick]))
      expect error == model.set_weight(key, weights[pick])
    }
    :cut_after(key) => expect real.cut_after(key) == model.cut_after(key)
    :cut_before(key) => expect real.cut_before(key) == model.cut_before(key)
    :reverse(key) => {
      real.reverse(key)
      model.reverse(key)
    }
    :reverse_run(first, last) => {
      expect refusal(() => real.reverse_run(first, last)) == model.reverse_run(first, last)
    }
    :remove(key) => {
      real.remove(key)
      expect model.splice_out(key, key) is none
    }
    :splice_out(first, last) => {
      expect refusal(() => real.splice_out(first, last)) == model.splice_out(first, last)
    }
    :splice_after(anchor, first, last) => {
      error = refusal(() => real.splice_after(anchor, first, last))
      expect error == model.splice(anchor, 1, first, last)
    }
    :splice_before(anchor, first, last) => {
      error = refusal(() => real.splice_before(anchor, first, last))
      expect error == model.splice(anchor, 0, first, last)
    }
  }
}

fn expect_same_answers(real: Chains<Int>, model: Model) {
  expect real.size == model.successors.size and real.successors() == model.successors
  expect model.weights.size == real.size
  listed = real.all()
  expect listed.all(chain => chain == model.chain(chain.keys[0]))
  for key in 0..key_count {
    has_link = model.next(key) is not none or model.previous(key) is not none
    expect listed.count(chain => chain.keys.has(key)) == Int(has_link)
    expect real.chain(key) == model.chain(key)
    expect real.next(key) == model.next(key) and real.previous(key) == model.previous(key)
    expect real.first(key) == model.end(key, -1) and real.last(key) == model.end(key, 1)
    expect real.position(key) == model.position(key) and real.length(key) == model.length(key)
    expect real.is_loop(key) == model.is_loop(key)
    for steps in -key_count..=key_count { expect real.jump(key, steps) == model.jump(key, steps) }
    expect real.weight(key) == model.weight(key) and real.total(key) == model.total(key)
    for budget in [0, 1, 2, 7, 30, limit / 2, limit, Int.max_value()] {
      expect real.reach(key, budget) == model.reach(key, budget)
      expect real.reach(key, -budget - 1) == model.reach(key, -budget - 1)
    }

    for other in 0..key_count {
      expect real.between(key, other) == model.between(key, other)
      expect real.distance(key, other) == model.distance(key, other)
      expect real.in_same_chain(key, other) == (model.distance(key, other) is not none)
      expect real.comes_before(key, other) == model.comes_before(key, other)
    }
  }
}

test "every answer is what following the links gives" (loops: Loops, steps: List<Step>) {
  var real = Chains<Int>.new(loops), model = Model { loops }
  for step in steps {
    take_step(edit real, edit model, step)
    expect_same_answers(real, model)
  }
}

// Every step whose keys are among the first `count`.
fn all_steps(count: Name) -> List<Step> {
  var steps = List<Step>()
  for a in 0..count {
    steps.extend([:cut_after(a), :cut_before(a), :reverse(a), :remove(a)])
    for b in 0..count {
      steps.extend([:link(a, b), :reverse_run(a, b), :splice_out(a, b)])
      for c in 0..count {
        steps.extend([:splice_after(a, b, c), :splice_before(a, b, c)])
      }
    }
  }

  steps
}

// Up to renaming, every arrangement of five keys comes from dividing them into consecutive groups,
// and closing some of those. So each key either links to the next, or ends a chain, or ends a loop.
type Ending = continues | ends | closes

test "every step is right in every arrangement of five keys" {
  endings = [
    each(Ending.all),
    each(Ending.all),
    each(Ending.all),
    each(Ending.all),
    each(:ends, :closes),
  ]
  loops = each(Loops.all)
  var real = Chains<Int>.new(loops), model = Model { loops }, start = 0
  for key, ending in endings {
    if ending is :continues { take_step(edit real, edit model, :link(key, key + 1)) }
    if ending is :closes { take_step(edit real, edit model, :link(key, start)) }
    if ending is not :continues { start = key + 1 }
  }

  // No sum of these weights can be mistaken for another.
  if each(false, true) {
    for key in model.successors.keys() {
      real.set_weight(key, 1 << key)
      expect model.set_weight(key, 1 << key) is none
    }
  }

  for step in all_steps(5) {
    var real_after = copy real, model_after = copy model
    take_step(edit real_after, edit model_after, step)
    for key in 0..5 {
      expect real_after.next(key) == model_after.next(key)
      expect real_after.is_loop(key) == model_after.is_loop(key)
      expect real_after.weight(key) == model_after.weight(key)
      expect real_after.total(key) == model_after.total(key)
    }
  }
}

// Takes links in by making them one by one. Returns how many were new, or none if any is refused.
fn Model.add_all(edit self, other: Model) -> Int? {
  var joined = copy self
  for (from, to), weight in other.weights {
    if joined.link_weighted(from, to, weight) is not none { return none }
  }

  count = joined.successors.size - @successors.size
  self = joined
  count
}

// Every refusal that taking links in may give, since the order of the links isn't promised.
fn Model.refusals_of(self, other: Model) -> List<Refusal> {
  var clashes = List<Refusal>(), joined = copy self
  for (from, to), weight in other.weights {
    var alone = Model { ..self, loops: :track }
    if alone.link_weighted(from, to, weight) is some(clash)
        and clash is not :of_weight(:past_limit(_)) {
      clashes.push(clash)
    }

    joined.successors[from] = to
  }

  if not clashes.is_empty() { return clashes }
  new = other.successors.filter((from, _) => @next(from) is none)
  looped = new.filter((from, _) => joined.is_loop(from))
  if @loops is :refuse and not looped.is_empty() {
    return looped.map((from, to) => :of_link(:closes_loop(Link { from, to })))
  }

  [:of_weight(:past_limit(new.map((from, to) => other.weights[(from, to)]).sum()))]
}

fn add_all(edit real: Chains<Int>, edit model: Model, other: Chains<Int>, other_model: Model) {
  var count: Int? = none
  error = Refusal.of(() => count = real.add_all(other))
  expect count == model.add_all(other_model)
  if error is some(given) { expect model.refusals_of(other_model).has(given) }
}

// A step of either container, or one of them taking in the other's links.
type Turn = left(Step) | right(Step) | left_takes | right_takes

test "two containers change, and take in each other's links" (
  left_loops: Loops,
  right_loops: Loops,
  turns: List<Turn>,
) {
  var left = Chains<Int>.new(left_loops), left_model = Model { loops: left_loops }
  var right = Chains<Int>.new(right_loops), right_model = Model { loops: right_loops }
  for turn in turns {
    match turn {
      :left(step) => take_step(edit left, edit left_model, step)
      :right(step) => take_step(edit right, edit right_model, step)
      :left_takes => add_all(edit left, edit left_model, right, right_model)
      :right_takes => add_all(edit right, edit right_model, left, left_model)
    }

    if turn is :left_takes | :right_takes {
      expect_same_answers(left, left_model)
      expect_same_answers(right, right_model)
    }
  }
}

// Generated containers mostly clash, so this shares out the links of one arrangement.
type Holder = neither | this | other | both

test "links are taken in however a loop of six keys is shared out" {
  holders = List.filled_by(6, _ => each(Holder.all))
  (loops, unit) = (each(Loops.all), each(1, limit / 50))
  var real = Chains<Int>.new(loops), model = Model { loops }
  var other = Chains<Int>.new(:track), other_model = Model { loops: :track }
  for key, holder in holders {
    (next, weight) = ((key + 1) % 6, unit << key)
    if holder is :this | :both {
      error = Refusal.of(() => real.link_weighted(key, next, weight))
      expect error == model.link_weighted(key, next, weight)
    }

    if holder is :other | :both {
      error = Refusal.of(() => other.link_weighted(key, next, weight))
      expect error == other_model.link_weighted(key, next, weight)
    }
  }

  add_all(edit real, edit model, other, other_model)
  for key in 0..6 {
    expect real.next(key) == model.next(key) and real.weight(key) == model.weight(key)
    expect real.is_loop(key) == model.is_loop(key) and real.total(key) == model.total(key)
  }
}

test "links are taken in from every container of four keys, by every other" {
  var (before, model_before) = arranged(each(Loops.all), each(all_targets()))

  // This is a loop, since the test runner can take minutes over 100,000 choices of `each`.
  for targets in all_targets() {
    var real = copy before, model = copy model_before
    (other, other_model) = arranged(:track, targets)
    add_all(edit real, edit model, other, other_model)
    expect real.successors() == model.successors
  }
}

// Every way to give each of four keys a different successor, or none.
fn all_targets() -> List<List<Name?>> {
  var ways: List<List<Name?>> = [[]]
  for _ in 0..4 {
    var longer = List<List<Name?>>()
    for way in ways {
      longer.push(way + [none])
      for to in 0..4 {
        if not way.has(to) { longer.push(way + [some(to)]) }
      }
    }

    ways = longer
  }

  ways
}

expect all_targets().size == 209

fn arranged(loops: Loops, targets: [Name?]) -> (Chains<Int>, Model) {
  var real = Chains<Int>.new(loops), model = Model { loops }
  for key, target in targets {
    if target is some(to) { take_step(edit real, edit model, :link(key, to)) }
  }

  (real, model)
}
