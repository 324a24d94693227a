// Decides at which geographic level each piece of a calculation is worked out, finished and
// dropped. Places are completed from the smallest to the largest, so a greater depth comes sooner.
import ./syntax { Depth }

pub data Step {
  inputs: List<Size>,
  group_depth: Depth,  // Each of its groups lies inside one place of this depth.
  item_depth: Depth,   // So does each of the items that it's made from.
  computed_at: Depth,  // When its items are added. After that it may still have to be merged.
  finished_at: Depth,  // When it may be read.
  dropped_at: Depth,   // When it stops traveling.
}

pub type Schedule { pub readonly steps: List<Step> = [] }
  // Nothing counts as finished while some of its rows or items may be on another server.
  claim every step in @steps {
    step.finished_at <= step.group_depth and step.finished_at <= step.computed_at <= step.item_depth
  }

  // Nothing is read before it's finished, or after it's dropped.
  claim every at, step in @steps {
    every input in step.inputs {
      input < at and @steps[input].dropped_at <= step.computed_at <= @steps[input].finished_at
    }
  }

pub fn Schedule.new() -> Schedule { Schedule {} }

pub fn Schedule.add(edit self, inputs: [Size], group_depth: Depth, item_depth: Depth) {
  require every input in inputs { input < @steps.size }

  claim @steps.size == (old @steps).size + 1
  claim every at, step in old @steps {
    @steps[at] == Step { ..step, dropped_at: @steps[at].dropped_at }
  }

  claim @steps.last() is some(added)
    and added.inputs == inputs
    and added.group_depth == group_depth
    and added.item_depth == item_depth

  // Nothing waits longer than it has to.
  claim @steps.last() is some(added) and added.finished_at == min(group_depth, added.computed_at)
  claim @steps.last() is some(added)
    and (added.computed_at == item_depth
      or any input in inputs { added.computed_at == @steps[input].finished_at })

  var computed_at = item_depth
  for done, input in inputs {
    invariant every earlier in inputs[..done] { computed_at <= @steps[earlier].finished_at }

    computed_at = min(computed_at, @steps[input].finished_at)
  }

  for done, input in inputs {
    invariant every earlier in inputs[..done] { @steps[earlier].dropped_at <= computed_at }

    @steps[input].dropped_at = min(@steps[input].dropped_at, computed_at)
  }

  finished_at = min(group_depth, computed_at)
  @steps.push(Step {
    inputs,
    group_depth,
    item_depth,
    computed_at,
    finished_at,
    dropped_at: finished_at,
  })
}

// Returns whether a server sends this piece on, once it has finished its places of this depth.
pub fn Step.travels_after(self, depth: Depth) -> Bool { @dropped_at < depth <= @computed_at }

test "a town's value waits for the country only if it's compared with the country's" {
  (country, town, rows) = (0, 2, 3)
  var schedule = Schedule()
  schedule.add([], town, rows)      // Each town's votes.
  schedule.add([0], country, town)  // Their mean.
  expect schedule.steps[1].computed_at == town
  expect schedule.steps[1].finished_at == country
  expect schedule.steps[0].travels_after(rows) and not schedule.steps[0].travels_after(town)

  schedule.add([0, 1], country, town)  // How many towns are above it.
  expect schedule.steps[2].computed_at == country
  expect schedule.steps[0].travels_after(town)
}
