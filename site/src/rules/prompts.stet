// The prompts that a mentor lists, such as "Enter a: ", which a program prints to ask for input.
import ./characters { is_hidden, is_space }
import ./length { Refusal }
import ./lines

pub const max_prompts = 20
pub const max_characters = 100

pub type Prompt = Text where 1 <= it.char_count() <= max_characters
pub type Prompts = List<Prompt> where it.size <= max_prompts

// Reads a list that has one prompt to a line. Each is kept just as it was typed.
pub fn parse(typed: Str) -> Prompts {
  claim succeeds
    == (entries(typed).size <= 20 and every entry in entries(typed) { entry.char_count() <= 100 })
  claim if succeeds {
    result.size == entries(typed).size
      and every at, prompt in result { prompt == entries(typed)[at] }
  }

  var listed = List<Prompt>()
  for entry in entries(typed) { listed.push(Prompt.of(entry) else fail Refusal.too_long) }
  Prompts.of(listed) else fail Refusal.too_many
}

pub fn entries(typed: Str) -> List<Str> { lines.split(typed).filter(line => not is_blank(line)) }

fn is_blank(entry: Str) -> Bool { entry.char_list().all(c => is_space(c) or is_hidden(c)) }
