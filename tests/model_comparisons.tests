// Compares the package with the model, on generated steps and on every small arrangement.

import chains { Chains, Loops }
import ./helpers { limit }
import ./model { Model }
import ./model_steps {
  Name, Step, all_steps, either_refusal, expect_same_answers, take_in, take_step,
}

test "every answer is what following the links gives" (loops: Loops, steps: List<Step>) {
  var real = Chains<Int>.new(loops), model = Model { loops }
  for step in steps {
    take_step(edit real, edit model, step)
    expect_same_answers(real, model)
  }
}

// Up to renaming, every arrangement of five keys comes from dividing them into consecutive groups,
// and closing some of those. So each key either links to the next, or ends a chain, or ends a loop.
type Ending = continues | ends | closes

test "every step is right in every arrangement of five keys" {
  endings = [
    each(Ending.all),
    each(Ending.all),
    each(Ending.all),
    each(Ending.all),
    each(:ends, :closes),
  ]
  loops = each(Loops.all)
  var real = Chains<Int>.new(loops), model = Model { loops }, start = 0
  for key, ending in endings {
    if ending is :continues { take_step(edit real, edit model, :link(key, key + 1)) }
    if ending is :closes { take_step(edit real, edit model, :link(key, start)) }
    if ending is not :continues { start = key + 1 }
  }

  // No sum of these weights can be mistaken for another.
  if each(false, true) {
    for key in model.successors.keys() {
      real.set_weight(key, 1 << key)
      expect model.set_weight(key, 1 << key) is none
    }
  }

  for step in all_steps(5) {
    var real_after = copy real, model_after = copy model
    take_step(edit real_after, edit model_after, step)
    for key in 0..5 {
      expect real_after.next(key) == model_after.next(key)
      expect real_after.is_loop(key) == model_after.is_loop(key)
      expect real_after.weight(key) == model_after.weight(key)
      expect real_after.total(key) == model_after.total(key)
    }
  }
}

// A step of either container, or one of them taking in the other's links.
type Turn = left(Step) | right(Step) | left_takes | right_takes

test "two containers change, and take in each other's links" (
  left_loops: Loops,
  right_loops: Loops,
  turns: List<Turn>,
) {
  var left = Chains<Int>.new(left_loops), left_model = Model { loops: left_loops }
  var right = Chains<Int>.new(right_loops), right_model = Model { loops: right_loops }
  for turn in turns {
    match turn {
      :left(step) => take_step(edit left, edit left_model, step)
      :right(step) => take_step(edit right, edit right_model, step)
      :left_takes => take_in(edit left, edit left_model, right, right_model)
      :right_takes => take_in(edit right, edit right_model, left, left_model)
    }

    if turn is :left_takes | :right_takes {
      expect_same_answers(left, left_model)
      expect_same_answers(right, right_model)
    }
  }
}

// Generated containers mostly clash, so this shares out the links of one arrangement.
type Holder = neither | this | other | both

test "links are taken in however a loop of six keys is shared out" {
  holders = List.filled_by(6, _ => each(Holder.all))
  (loops, unit) = (each(Loops.all), each(1, limit / 50))
  var real = Chains<Int>.new(loops), model = Model { loops }
  var other = Chains<Int>.new(:track), other_model = Model { loops: :track }
  for key, holder in holders {
    (next, weight) = ((key + 1) % 6, unit << key)
    if holder is :this | :both {
      error = either_refusal(() => real.link_weighted(key, next, weight))
      expect error == model.link_weighted(key, next, weight)
    }

    if holder is :other | :both {
      error = either_refusal(() => other.link_weighted(key, next, weight))
      expect error == other_model.link_weighted(key, next, weight)
    }
  }

  take_in(edit real, edit model, other, other_model)
  for key in 0..6 {
    expect real.next(key) == model.next(key) and real.weight(key) == model.weight(key)
    expect real.is_loop(key) == model.is_loop(key) and real.total(key) == model.total(key)
  }
}

test "links are taken in from every container of four keys, by every other" {
  var (before, model_before) = arranged(each(Loops.all), each(all_targets()))

  // This is a loop, since the test runner can take minutes over 100,000 choices of `each`.
  for targets in all_targets() {
    var real = copy before, model = copy model_before
    (other, other_model) = arranged(:track, targets)
    take_in(edit real, edit model, other, other_model)
    expect real.successors() == model.successors
  }
}

// Every way to give each of four keys a different successor, or none.
fn all_targets() -> List<List<Name?>> {
  var ways: List<List<Name?>> = [[]]
  for _ in 0..4 {
    var longer = List<List<Name?>>()
    for way in ways {
      longer.push(way + [none])
      for to in 0..4 {
        if not way.has(to) { longer.push(way + [some(to)]) }
      }
    }

    ways = longer
  }

  ways
}

expect all_targets().size == 209

fn arranged(loops: Loops, targets: [Name?]) -> (Chains<Int>, Model) {
  var real = Chains<Int>.new(loops), model = Model { loops }
  for key, target in targets {
    if target is some(to) { take_step(edit real, edit model, :link(key, to)) }
  }

  (real, model)
}
