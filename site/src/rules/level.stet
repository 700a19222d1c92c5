import json { Json }
import unicode

pub const days_in_week = 5

// `crowd` is the most visits between two readings, and `unseen` is the most visits in a week that
// nobody witnessed.
pub table Level | title: Str | headcount: Size | stretches_a_day: Size | crowd: Size
    | unseen: Size {
  mild    | "Mild"    | 3 | 2 | 2 | 3
  warm    | "Warm"    | 4 | 2 | 3 | 5
  heated  | "Heated"  | 5 | 3 | 3 | 9
  boiling | "Boiling" | 6 | 3 | 3 | 15
}

pub Level is Json

// Stretches are numbered through the whole week, and days from Monday. Both start at 0.
pub fn Level.day_of(self, stretch: Size) -> Size { stretch / @stretches_a_day }
pub fn Level.first_stretch(self, day: Size) -> Size { day * @stretches_a_day }

const last_case = 999_999

pub type CaseNumber = Int where 1 <= it <= last_case

// A case is set afresh from these two, so they're all that a link or a saved game needs.
pub data CaseId is Json { level: Level, number: CaseNumber }

// How a case is named in an address, as in "warm-12".
pub fn CaseId.code(self) -> Text { "{@level.name}-{@number}" }

// A link may have been given capitals, or have picked up the end of a sentence.
pub fn CaseId.parse(link: Str) -> CaseId? {
  (code, _) =
    unicode.split_suffix_where(link, c => not unicode.is_letter(c) and not unicode.is_digit(c))
  (name, some(digits)) = code.cut('-') else return none
  CaseId {
    level: try Level.from_name(name.lower_ascii()),
    number: try CaseNumber.of(try digits.to_int()),
  }
}

// A link opens the case that it was made for.
pub proof fn code_reads_back(id: CaseId) { claim CaseId.parse(id.code()) == id }

// So does any other spelling of its number, such as "warm-012".
pub proof fn any_spelling_reads_back(id: CaseId, link: Str) {
  claim if link.cut('-') is (name, some(digits))
      and name == id.level.name
      and digits.to_int() == id.number {
    CaseId.parse(link) == id
  }
}

pub fn CaseId.plus(self, step: Int) -> CaseId? {
  CaseId { level: @level, number: try CaseNumber.of(@number + step) }
}
