// Compares the package with a plain Map of successors, whose links are followed one by one.

import chains { Chains, Link, LinkError, Loops }

// With few keys, generated steps often clash, close loops and meet in one chain.
const key_count = 7

type Name = Int where 0 <= it < key_count
type Step = link(Name, Name) | cut_after(Name) | cut_before(Name) | reverse(Name)

type Model { loops: Loops, successors: Map<Int, Int> = Map() }

fn Model.next(self, key: Int) -> Int? { @successors.get(key) }

fn Model.previous(self, key: Int) -> Int? {
  for from, to in @successors {
    if to == key { return from }
  }

  none
}

fn Model.jump(self, key: Int, steps: Int) -> Int? {
  var at = key
  for _ in 0..steps.abs() {
    at = try (if steps > 0 { @next(at) } else { @previous(at) })
  }

  at
}

fn Model.distance(self, from: Int, to: Int) -> Int? {
  for direction in [1, -1] {
    for steps in 0..key_count {
      if @jump(from, direction * steps) == to { return direction * steps }
    }
  }

  none
}

// The key that a walk in this direction stops at.
fn Model.end(self, key: Int, direction: Int) -> Int? {
  var at = key
  for _ in 0..key_count { at = @jump(at, direction) else return at }
  none
}

fn Model.position(self, key: Int) -> Int? { @distance(try @end(key, -1), key) }

fn Model.length(self, key: Int) -> Int {
  List.filled_by(key_count, other => @distance(key, other)).count(steps => steps is not none)
}

fn Model.is_loop(self, key: Int) -> Bool {
  any steps in 1..=key_count { @jump(key, steps) == key }
}

fn Model.comes_before(self, a: Int, b: Int) -> Bool {
  @end(a, 1) is not none and any steps in 1..key_count { @jump(a, steps) == b }
}

fn Model.link(edit self, from: Int, to: Int) -> LinkError<Int>? {
  if @next(from) == to { return none }
  if @next(from) is some(other) { return :has_successor(Link { from, to: other }) }
  if @previous(to) is some(other) { return :has_predecessor(Link { from: other, to }) }
  if @loops is :refuse and @distance(to, from) is not none {
    return :closes_loop(Link { from, to })
  }

  @successors[from] = to
  none
}

fn Model.cut_after(edit self, key: Int) -> Int? { @successors.swap_remove(key) }

fn Model.cut_before(edit self, key: Int) -> Int? {
  previous = try @previous(key)
  @successors.swap_remove(previous)
  previous
}

fn Model.reverse(edit self, key: Int) {
  @successors = Map.of_pairs(@successors.map((from, to) => {
    if @distance(key, from) is none { (from, to) } else { (to, from) }
  }))
}

fn link_error(edit real: Chains<Int>, from: Int, to: Int) -> LinkError<Int>? {
  real.link(from, to) catch problem { return problem }
  none
}

fn take_step(edit real: Chains<Int>, edit model: Model, step: Step) {
  match step {
    :link(from, to) => expect link_error(edit real, from, to) == model.link(from, to)
    :cut_after(key) => expect real.cut_after(key) == model.cut_after(key)
    :cut_before(key) => expect real.cut_before(key) == model.cut_before(key)
    :reverse(key) => {
      real.reverse(key)
      model.reverse(key)
    }
  }
}

fn expect_same_answers(real: Chains<Int>, model: Model) {
  expect real.size == model.successors.size
  for key in 0..key_count {
    expect real.next(key) == model.next(key) and real.previous(key) == model.previous(key)
    expect real.first(key) == model.end(key, -1) and real.last(key) == model.end(key, 1)
    expect real.position(key) == model.position(key) and real.length(key) == model.length(key)
    expect real.is_loop(key) == model.is_loop(key)
    for steps in -key_count..=key_count { expect real.jump(key, steps) == model.jump(key, steps) }
    for other in 0..key_count {
      expect real.distance(key, other) == model.distance(key, other)
      expect real.in_same_chain(key, other) == (model.distance(key, other) is not none)
      expect real.comes_before(key, other) == model.comes_before(key, other)
    }
  }
}

test "every answer is what following the links gives" (loops: Loops, steps: List<Step>) {
  var real = Chains<Int>.new(loops), model = Model { loops }
  for step in steps {
    take_step(edit real, edit model, step)
    expect_same_answers(real, model)
  }
}
