// How the page puts a case into words.
import ./rules/bounds { Span, whole_dial }
import ./rules/level { Level, days_in_week }
import ./rules/story { Charge, culprits }

pub const day_names: List<Text> = ["Monday", "Tuesday", "Wednesday", "Thursday", "Friday"]
pub const ordinals: List<Text> = ["1st", "2nd", "3rd"]

// Every day and every visit has a name, and no two stretches of a day share one.
claim day_names.size == days_in_week

claim every level: Level {
  level.crowd <= ordinals.size and 2 <= level.stretches_a_day <= 3
}

pub fn time_of_day(level: Level, stretch: Size) -> Text {
  place = stretch % level.stretches_a_day
  if place == 0 {
    "morning"
  } else if place == level.stretches_a_day - 1 {
    "afternoon"
  } else {
    "lunchtime"
  }
}

pub fn stretch_name(level: Level, stretch: Size) -> Text {
  "{day_names[stretch / level.stretches_a_day]} {time_of_day(level, stretch)}"
}

pub fn span_text(span: Span) -> Text {
  if span == whole_dial { return "?" }
  if span.least == span.most { return "{span.least}°" }
  if span.least == whole_dial.least { return "≤{span.most}°" }
  if span.most == whole_dial.most { return "≥{span.least}°" }
  "{span.least}–{span.most}°"
}

// The answer to the title's question. `ranked` and `names` each have the whole office.
pub fn blame_text(ranked: [Charge], names: [Text]) -> Text {
  blamed = culprits(ranked).map(person => names[person])
  if blamed.size == names.size { return "Everyone did. And all are equally to blame." }
  "Everyone did. But mostly {listed(blamed)}."
}

fn listed(names: [Text]) -> Text {
  if names.size <= 2 { return names.join(" and ") }
  "{names[0]}, {listed(names[1..])}"
}
