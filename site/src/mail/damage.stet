// The things that rain, haste and bad memory do to a field.
import random { Rng }

// Smears a few characters in a row. Spaces stay clear, as there's no ink in them.
pub fn smear(edit rng: Rng, text: Str, most: Int) -> Text {
  require most >= 1 and not text.is_empty()

  count = rng.between(1, min(most, text.size))
  from = rng.below(text.size - count + 1)
  "{text[..from]}[{text[from..from + count].replace(" ", "] [")}]{text[from + count..]}"
}

// Blots out one character of the first word.
pub fn blot(edit rng: Rng, text: Str) -> Text {
  at = rng.below(first_word(text).size)
  "{text[..at]}?{text[at + 1..]}"
}

// Swaps two letters of the first word, but leaves its capital alone.
pub fn misspell(edit rng: Rng, text: Str) -> Text {
  at = rng.between(1, first_word(text).size - 2)
  "{text[..at]}{text[at + 1..at + 2]}{text[at..at + 1]}{text[at + 2..]}"
}

pub fn first_word(text: Str) -> Str { text.cut(' ').0 }

pub fn one_of<T: Copy>(edit rng: Rng, items: [T]) -> T {
  rng.choice(items) else panic("there's nothing to choose from")
}
