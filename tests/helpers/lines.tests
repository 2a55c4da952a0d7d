// Long cycles, for the tests of what it costs to settle one.
//
// The places are in a line, and each combines a few of those just before it. A last one, the
// feedback, reads them all and leads back to the first. So sweeping along the line settles it in a
// few rounds, however long it is.
import random { Rng }

pub const feedback = 600
pub const highest_value = 3

pub type Blend = lowest | highest | mean

pub fn Blend.apply(self, inputs: [Int]) -> Int {
  match self {
    :lowest => inputs.min() else panic("a stage asks for something")
    :highest => inputs.max() else panic("a stage asks for something")
    :mean => inputs.sum() / inputs.size
  }
}

// A place asks for those that are `distances` before it, in that order.
pub data Stage { distances: List<Int>, blend: Blend }

// The stages repeat along the line.
pub data Line { stages: List<Stage> }

pub fn random_line(edit rng: Rng) -> Line {
  stages = List.filled_by(1 + rng.below(4), _ => {
    var distances: List<Int> = [1, 2, 3, 4]
    rng.shuffle(edit distances)
    Stage { distances: distances[..1 + rng.below(3)], blend: Blend.all[rng.below(Blend.all.size)] }
  })

  Line { stages }
}

pub fn Line.evaluate<E>(self, place: Int, ask: fn([Int]) -> List<Int> fails E) -> Int fails E {
  if place == feedback {
    return min(1 + (ask(List.filled_by(feedback, other => other)).min() else 0), highest_value)
  }

  stage = @stages[place % @stages.size]
  inputs = ask(stage.distances.map(back => if back <= place { place - back } else { feedback }))
  stage.blend.apply(inputs)
}

// `reads` counts the values that were asked for.
pub data Settled { values: List<Int>, reads: Int }

pub fn Line.settle_by_sweeps(self) -> Settled {
  var values = List.filled(feedback + 1, 0), reads = 0
  loop {
    before = copy values
    for place in 0..=feedback {
      value = @evaluate(place, places => {
        reads += places.size
        places.map(other => values[other])
      })

      values[place] = value
    }

    if values == before { return Settled { values, reads } }
  }
}
