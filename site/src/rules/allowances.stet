// The kinds of difference that a mentor can choose to overlook, and sets of them.
import json { Json }

// Exercises are saved with these bits, so an allowance has to keep its own.
pub table Allowance | bit: u8 | label: Str {
  spacing           | 1       | "Spacing"
  blank_lines       | 2       | "Blank lines"
  hidden_marks      | 4       | "Hidden marks"
  digit_forms       | 8       | "Arabic digits"
  letter_case       | 16      | "Letter case"
  rounding          | 32      | "Rounding"
  line_order        | 64      | "Line order"
}

pub const combination_count = 128

pub type Bits = u8 where it < combination_count

// A set of allowances, with one bit for each.
pub data Allowances { bits: Bits }
pub Allowances is Json

pub const strict = Allowances { bits: 0 }
pub const lenient = Allowances { bits: combination_count - 1 }

pub fn Allowances.new(chosen: [Allowance]) -> Allowances {
  var allowed = strict
  for allowance in chosen { allowed = allowed.plus(allowance) }
  allowed
}

pub fn Allowances.has(self, allowance: Allowance) -> Bool { @bits & allowance.bit != 0 }

pub fn Allowances.plus(self, added: Allowance) -> Allowances {
  claim every other: Allowance { result.has(other) == (other == added or @has(other)) }

  Allowances { bits: @bits | added.bit }
}

pub fn Allowances.minus(self, removed: Allowance) -> Allowances {
  claim every other: Allowance { result.has(other) == (other != removed and @has(other)) }

  Allowances { bits: @bits & ~removed.bit }
}

pub fn Allowances.without(self, removed: Allowances) -> Allowances {
  claim every other: Allowance {
    result.has(other) == (@has(other) and not removed.has(other))
  }

  Allowances { bits: @bits & ~removed.bits }
}

pub fn Allowances.includes(self, part: Allowances) -> Bool {
  claim result == every allowance: Allowance { @has(allowance) or not part.has(allowance) }

  @bits & part.bits == part.bits
}

pub fn Allowances.list(self) -> List<Allowance> { Allowance.all.filter(one => @has(one)) }

pub fn Allowances.count(self) -> Int { Allowance.all.count(one => @has(one)) }

claim every allowance: Allowance { lenient.has(allowance) and not strict.has(allowance) }

expect Allowances([:rounding, :spacing, :rounding]).list() == [:spacing, :rounding]
expect lenient.minus(:line_order).count() == 6
