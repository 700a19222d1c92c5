pub const days_in_week = 5

// `crowd` is the most visits between two readings, and `unseen` is the most visits in a week that
// nobody witnessed.
pub table Level | title: Str | headcount: Size | stretches_a_day: Size | crowd: Size
    | unseen: Size {
  mild    | "Mild"    | 3 | 2 | 2 | 3
  warm    | "Warm"    | 4 | 2 | 3 | 5
  heated  | "Heated"  | 5 | 3 | 3 | 9
  boiling | "Boiling" | 6 | 3 | 3 | 15
}

pub const last_case = 999_999

pub type CaseNumber = Int where 1 <= it <= last_case

// A case is set afresh from these two, so they're all that a link or a saved game needs.
pub data CaseId { level: Level, number: CaseNumber }
