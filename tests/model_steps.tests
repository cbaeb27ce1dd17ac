// Drives the package and the model together. Each step is taken in both, which have to agree.

import chains { Chains, LinkError, WeightError }
import ./helpers { limit, refusal }
import ./model { Model, Refusal, key_count }

pub type Name = Int where 0 <= it < key_count

// A step's weight is picked from these, so that many are 0, and a few together meet the limit.
const weights: List<Int> = [0, 1, 2, 5, -1, limit / 2, limit / 2 - 1, limit, limit + 1]

const pick_count = 9

pub type Pick = Int where 0 <= it < pick_count

pub type Step =
  | link(Name, Name)
  | link_weighted(Name, Name, Pick)
  | set_weight(Name, Pick)
  | cut_after(Name)
  | cut_before(Name)
  | reverse(Name)
  | reverse_run(Name, Name)
  | remove(Name)
  | splice_out(Name, Name)
  | splice_after(Name, Name, Name)
  | splice_before(Name, Name, Name)

// Every step whose keys are among the first `count`, with every weight that it can pick.
pub fn all_steps(count: Name) -> List<Step> {
  var steps = List<Step>()
  for a in 0..count {
    steps.extend([:cut_after(a), :cut_before(a), :reverse(a), :remove(a)])
    for pick in 0..pick_count { steps.push(:set_weight(a, pick)) }
    for b in 0..count {
      steps.extend([:link(a, b), :reverse_run(a, b), :splice_out(a, b)])
      for pick in 0..pick_count { steps.push(:link_weighted(a, b, pick)) }
      for c in 0..count {
        steps.extend([:splice_after(a, b, c), :splice_before(a, b, c)])
      }
    }
  }

  steps
}

// The refusal of a call that can fail in either way, as a value that the model can return too.
pub fn either_refusal(call: fn() fails LinkError<Int> | WeightError<Int>) -> Refusal? {
  match try refusal(call) {
    LinkError(clash) => :of_link(clash)
    WeightError(wrong) => :of_weight(wrong)
  }
}

pub fn take_step(edit real: Chains<Int>, edit model: Model, step: Step) {
  match step {
    :link(from, to) => expect refusal(() => real.link(from, to)) == model.link(from, to)
    :link_weighted(from, to, pick) => {
      error = either_refusal(() => real.link_weighted(from, to, weights[pick]))
      expect error == model.link_weighted(from, to, weights[pick])
    }
    :set_weight(key, pick) => {
      error = either_refusal(() => real.set_weight(key, weights[pick]))
      expect error == model.set_weight(key, weights[pick])
    }
    :cut_after(key) => expect real.cut_after(key) == model.cut_after(key)
    :cut_before(key) => expect real.cut_before(key) == model.cut_before(key)
    :reverse(key) => {
      real.reverse(key)
      model.reverse(key)
    }
    :reverse_run(first, last) => {
      expect refusal(() => real.reverse_run(first, last)) == model.reverse_run(first, last)
    }
    :remove(key) => {
      real.remove(key)
      expect model.splice_out(key, key) is none
    }
    :splice_out(first, last) => {
      expect refusal(() => real.splice_out(first, last)) == model.splice_out(first, last)
    }
    :splice_after(anchor, first, last) => {
      error = refusal(() => real.splice_after(anchor, first, last))
      expect error == model.splice(anchor, 1, first, last)
    }
    :splice_before(anchor, first, last) => {
      error = refusal(() => real.splice_before(anchor, first, last))
      expect error == model.splice(anchor, 0, first, last)
    }
  }
}

pub fn take_in(edit real: Chains<Int>, edit model: Model, other: Chains<Int>, other_model: Model) {
  var count: Int? = none
  error = either_refusal(() => count = real.add_all(other))
  expect count == model.add_all(other_model)
  if error is some(given) { expect model.refusals_of(other_model).has(given) }
}

pub fn expect_same_answers(real: Chains<Int>, model: Model) {
  expect real.size == model.successors.size and real.successors() == model.successors
  expect model.weights.size == real.size
  listed = real.all()
  expect listed.all(chain => chain == model.chain(chain.keys[0]))
  for key in 0..key_count {
    has_link = model.next(key) is not none or model.previous(key) is not none
    expect listed.count(chain => chain.keys.has(key)) == Int(has_link)
    expect real.chain(key) == model.chain(key)
    expect real.next(key) == model.next(key) and real.previous(key) == model.previous(key)
    expect real.first(key) == model.end(key, -1) and real.last(key) == model.end(key, 1)
    expect real.position(key) == model.position(key) and real.length(key) == model.length(key)
    expect real.is_loop(key) == model.is_loop(key)
    for steps in -key_count..=key_count { expect real.jump(key, steps) == model.jump(key, steps) }
    expect real.weight(key) == model.weight(key) and real.total(key) == model.total(key)
    for budget in [0, 1, 2, 7, 30, limit / 2, limit, Int.max_value()] {
      expect real.reach(key, budget) == model.reach(key, budget)
      expect real.reach(key, -budget - 1) == model.reach(key, -budget - 1)
    }

    for other in 0..key_count {
      expect real.between(key, other) == model.between(key, other)
      expect real.distance(key, other) == model.distance(key, other)
      expect real.in_same_chain(key, other) == (model.distance(key, other) is not none)
      expect real.comes_before(key, other) == model.comes_before(key, other)
    }
  }
}
