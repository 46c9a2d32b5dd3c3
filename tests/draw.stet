// Random choices, for the tests and for the script in test/, which can't import a .tests file.
import random { Rng }

pub fn pick(edit rng: Rng, options: [Str]) -> Text { options[rng.below(options.size)] }

// That many of the options' characters, in any order, and perhaps more than once.
pub fn word(edit rng: Rng, options: Str, size: Size) -> Text {
  chars = options.char_list()
  Text.from_chars(List.filled_by(size, _ => chars[rng.below(chars.size)]))
}

// A word of any size up to `at_most`, which may be empty.
pub fn some_of(edit rng: Rng, options: Str, at_most: Size) -> Text {
  size = rng.below(at_most + 1)
  word(edit rng, options, size)
}
