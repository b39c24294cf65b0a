// The limit on an output's length, which keeps an endless loop from filling the browser's storage.

pub const max_characters = 100_000

pub fn fits(output: Str) -> Bool { output.char_count() <= max_characters }
