// Replays generated steps of learning and forgetting, on a chain and on a plain list side by side.

import chains { Chain, NotLearned, Settings }
import ./reference { Letter }

// `forget_held` picks one of the examples that are held, which a generated example seldom is.
pub type Step = learn(List<Letter>) | forget(List<Letter>) | forget_held(u8)

// With so few examples, the same one is often learned again or forgotten.
pub type ShortStep = Step
  where match it {
    :learn(example) | :forget(example) => example.size <= 2
    :forget_held(_) => true
  }

// `held` is what the chain should hold, oldest first.
pub data Replay { chain: Chain<Letter>, held: List<List<Letter>> = [] }

pub fn replayed(steps: [Step], settings: Settings) -> Replay {
  var replay = Replay { chain: Chain<Letter>.new(settings) }
  for step in steps { replay.follow(step) }
  replay
}

pub fn Replay.follow(edit self, step: Step) {
  match step {
    :learn(example) => {
      @chain.learn(example)
      @held.push(example)
    }
    :forget(example) => @forget(example)
    :forget_held(_) if @held.is_empty() => @forget([])
    :forget_held(pick) => @forget(@held[Int(pick) % @held.size])
  }
}

// Expects a refusal just when the example isn't held.
fn Replay.forget(edit self, example: [Letter]) {
  if @held.find_last(example) is some(at) {
    @chain.forget(example)
    @held.remove(at)
  } else {
    expect @chain.forget(example) fails NotLearned {}
  }
}
