// What the tests with random inputs share.
import random { Rng }

pub fn pick(edit rng: Rng, choices: [Str]) -> Text { Text(choices[rng.below(choices.size)]) }
