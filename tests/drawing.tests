// Random choices, for the tests that draw their cases from a seed.

import random { Rng }

pub fn pick<T: Copy>(edit rng: Rng, choices: [T]) -> T { choices[rng.below(choices.size)] }

// The same choice may come up more than once.
pub fn pick_many(edit rng: Rng, choices: [Text], count: Size) -> List<Text> {
  List.filled_by(count, _ => pick(edit rng, choices))
}
