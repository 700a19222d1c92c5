import json { Json }

pub const days_in_week = 5

// `crowd` is the most visits between two readings, and `unseen` is the most visits in a week that
// nobody witnessed.
pub table Level | title: Str | headcount: Size | stretches_a_day: Size | crowd: Size
    | unseen: Size {
  mild    | "Mild"    | 3 | 2 | 2 | 3
  warm    | "Warm"    | 4 | 2 | 3 | 5
  heated  | "Heated"  | 5 | 3 | 3 | 9
  boiling | "Boiling" | 6 | 3 | 3 | 15
}

pub Level is Json

const last_case = 999_999

pub type CaseNumber = Int where 1 <= it <= last_case

// A case is set afresh from these two, so they're all that a link or a saved game needs.
pub data CaseId is Json { level: Level, number: CaseNumber }

// How a case is named in an address, as in "warm-12".
pub fn CaseId.code(self) -> Text { "{@level.name}-{@number}" }

pub fn CaseId.parse(code: Str) -> CaseId? {
  (name, some(digits)) = code.cut('-') else return none
  CaseId { level: try Level.from_name(name), number: try CaseNumber.of(try digits.to_int()) }
}

// A link opens the case that it was made for.
pub proof fn code_reads_back(id: CaseId) { claim CaseId.parse(id.code()) == id }

pub fn CaseId.plus(self, step: Int) -> CaseId? {
  CaseId { level: @level, number: try CaseNumber.of(@number + step) }
}
