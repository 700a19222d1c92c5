// How the page puts a case into words.
import ./rules/bounds { Span }
import ./rules/dial { Degrees, dial_max, dial_min }
import ./rules/level { Level, days_in_week }
import ./rules/story { Charge, culprits }
import ./rules/summary { Summary }

pub const day_names: List<Text> = ["Monday", "Tuesday", "Wednesday", "Thursday", "Friday"]
pub const ordinals: List<Text> = ["1st", "2nd", "3rd"]

// Every day and every visit has a name, and no two stretches of a day share one.
claim day_names.size == days_in_week

claim every level: Level {
  level.crowd <= ordinals.size and 2 <= level.stretches_a_day <= 3
}

pub fn time_of_day(level: Level, stretch: Size) -> Text {
  day = level.day_of(stretch)
  if stretch == level.first_stretch(day) {
    "morning"
  } else if stretch + 1 == level.first_stretch(day + 1) {
    "afternoon"
  } else {
    "lunchtime"
  }
}

pub fn stretch_name(level: Level, stretch: Size) -> Text {
  "{day_names[level.day_of(stretch)]} {time_of_day(level, stretch)}"
}

pub fn span_text(span: Span) -> Text {
  least = if span.least == dial_min { none } else { some(span.least) }
  most = if span.most == dial_max { none } else { some(span.most) }
  degrees_text(least, most) else "any temperature"
}

// The words beside a suspect, as phrases that each stay on one line.
pub fn summary_phrases(summary: Summary) -> List<Text> {
  match summary {
    :settled(range) => ["{range.low}° to {range.high}°"]
    :open(low, high) => {
      said = (degrees_text(low.least, low.most), degrees_text(high.least, high.most))
      match said {
        (none, none) => ["range unknown"]
        (some(lowest), none) => ["lowest {lowest}"]
        (none, some(highest)) => ["highest {highest}"]
        (some(lowest), some(highest)) => ["lowest {lowest},", "highest {highest}"]
      }
    }
  }
}

// Returns none if neither side is bounded.
fn degrees_text(least: Degrees?, most: Degrees?) -> Text? {
  (from, to) = (least else dial_min, most else dial_max)
  if from == to { return "{from}°" }
  match (least, most) {
    (none, none) => none
    (some(_), none) => "{from}° or more"
    (none, some(_)) => "{to}° or less"
    (some(_), some(_)) => "{from}–{to}°"
  }
}

// The answer to the title's question. `ranked` and `names` each have the whole office.
pub fn blame_text(ranked: [Charge], names: [Text]) -> Text {
  blamed = culprits(ranked).map(person => names[person])
  if blamed.size == names.size { return "Everyone did. And all are equally to blame." }
  "Everyone did. But mostly {listed(blamed, "and")}."
}

pub fn listed(names: [Text], last_link: Str) -> Text {
  if names.size <= 2 { return names.join(" {last_link} ") }
  "{names[0]}, {listed(names[1..], last_link)}"
}
