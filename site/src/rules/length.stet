// The limit on an output's length, which keeps an endless loop from filling the browser's storage.

pub const max_characters = 100_000

pub fn fits(output: Str) -> Bool { output.char_count() <= max_characters }

pub const advice = "An output may have at most {max_characters.with_commas()} characters. "
  + "The program may be stuck in a loop, so try pasting just its first lines."

// Why what's in a field is over its limit. Only a list can have too many entries.
pub type Refusal = too_many | too_long
