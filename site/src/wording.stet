// How the page puts a case into words: its times and marks, each hint and its working, the summary
// beside a suspect, and who's to blame.
import ./rules/bounds { Span }
import ./rules/clues { Clue }
import ./rules/dial { Degrees, Limit, Lineup, dial_max, dial_min }
import ./rules/hints { Hint }
import ./rules/level { Level, days_in_week }
import ./rules/notebook { Mark, Notebook }
import ./rules/story { Charge, culprits }
import ./rules/summary { Summary }
import ./rules/working { DeadEnd, Fit, Miss, Working }

pub const day_names: List<Text> = ["Monday", "Tuesday", "Wednesday", "Thursday", "Friday"]
pub const ordinals: List<Text> = ["1st", "2nd", "3rd"]

// Every day and every visit has a name, and no two stretches of a day share one.
claim day_names.size == days_in_week

claim every level: Level {
  level.crowd <= ordinals.size and 2 <= level.stretches_a_day <= 3
}

// What a sentence has to know of its case. `names` has each suspect's first name.
pub data Wording { level: Level, names: List<Text>, clues: List<Clue> }

pub fn Wording.time_of_day(self, stretch: Size) -> Text {
  day = @level.day_of(stretch)
  if stretch == @level.first_stretch(day) {
    "morning"
  } else if stretch + 1 == @level.first_stretch(day + 1) {
    "afternoon"
  } else {
    "lunchtime"
  }
}

pub fn Wording.stretch_name(self, stretch: Size) -> Text {
  "{day_names[@level.day_of(stretch)]} {@time_of_day(stretch)}"
}

pub fn Wording.limit_name(self, limit: Limit) -> Text {
  "{@names[limit.person]}’s {limit.end.word}"
}

pub fn Wording.mark_text(self, mark: Mark) -> Text {
  "{@limit_name(mark.limit)} is {mark.relation.words} {mark.degrees}°"
}

// Where a hint says to look.
pub fn Wording.nudge(self, hint: Hint) -> Text {
  match hint {
    :mistake(:wrong_mark(mark)) => "Check your notes on {@names[mark.limit.person]}."
    :mistake(:wrong_visit(stretch, _, _)) => "Check your visits on {@stretch_name(stretch)}."
    :mistake(:wrong_crossing(stretch, _)) =>
      "Check who you’ve crossed off on {@stretch_name(stretch)}."
    :limit(stretch, mark) =>
      "What does {@stretch_name(stretch)} tell you about {@names[mark.limit.person]}?"
    :order(stretch, _) => "You know enough to fill in {@stretch_name(stretch)}."
  }
}

// What's to be found there.
pub fn Wording.spell_out(self, hint: Hint, notes: Notebook, working: Working?) -> Text {
  match hint {
    :mistake(:wrong_mark(mark)) => "It isn’t true that {@mark_text(mark)}."
    :mistake(:wrong_visit(stretch, turn, person)) =>
      "{@names[person]} didn’t come {ordinals[turn]} on {@stretch_name(stretch)}."
    :mistake(:wrong_crossing(stretch, person)) =>
      "{@names[person]} did pass on {@stretch_name(stretch)}."
    :limit(stretch, mark) => "{@movement(stretch)} {@reason(stretch, mark, notes, working)}"
    :order(stretch, lineup) => "{@movement(stretch)} {@only_order(lineup)}."
  }
}

fn Wording.movement(self, stretch: Size) -> Text {
  clue = @clues[stretch]
  "On {@stretch_name(stretch)} the dial began at {clue.before}° and ended at {clue.after}°."
}

fn Wording.reason(self, stretch: Size, mark: Mark, notes: Notebook, working: Working?) -> Text {
  if notes.visits[stretch] is [some(person)] {
    // Someone who leaves the dial alone only shows that they can bear it, which settles no limit.
    clue = @clues[stretch]
    so = if clue.before == clue.after and mark.relation == :exactly {
      "so with your notes,"
    } else {
      "so"
    }

    return "Only {@names[person]} passed, {so} {@mark_text(mark)}."
  }

  if working is some(found) and found.fits is [only] and only.order.size > 1 {
    return "{@only_order(only.order)}, so {@mark_text(mark)}."
  }

  "With your notes, no order of visits does that unless {@mark_text(mark)}."
}

fn Wording.only_order(self, lineup: Lineup) -> Text {
  visitors = lineup.map(person => @names[person]).join(", then ")
  "With your notes, it can only have been {visitors}"
}

pub fn working_heading(working: Working) -> Text {
  "Orders that can end at {working.reading}°: {working.fits.size} of {working.orders}"
}

pub fn Wording.fit_line(self, working: Working, fit: Fit) -> Text {
  steps = @steps(fit.order, fit.leaves)
  (some(limit), some(values)) = (working.limit, fit.values) else return steps
  "{steps} So {@limit_name(limit)} is {span_text(values)}."
}

pub fn Wording.dead_end_line(self, working: Working, dead_end: DeadEnd) -> Text {
  ending = "{@names[dead_end.person]}, who leaves {span_text(dead_end.maybe_bearable)}"
  "{dead_end.orders} orders end with {ending}. That misses {working.reading}°."
}

pub fn Wording.miss_line(self, working: Working, miss: Miss) -> Text {
  "{@steps(miss.order, miss.leaves)} That misses {working.reading}°."
}

fn Wording.steps(self, order: Lineup, leaves: [Span]) -> Text {
  said =
    List.filled_by(order.size, turn => "{@names[order[turn]]} leaves {span_text(leaves[turn])}")
  "{said.join(", ")}."
}

pub fn span_text(span: Span) -> Text {
  least = if span.least == dial_min { none } else { some(span.least) }
  most = if span.most == dial_max { none } else { some(span.most) }
  degrees_text(least, most) else "any temperature"
}

// The words beside a suspect, as phrases that each stay on one line.
pub fn summary_phrases(summary: Summary) -> List<Text> {
  match summary {
    :settled(range) => ["{range.low}° to {range.high}°"]
    :open(low, high) => {
      said = (degrees_text(low.least, low.most), degrees_text(high.least, high.most))
      match said {
        (none, none) => ["range unknown"]
        (some(lowest), none) => ["lowest {lowest}"]
        (none, some(highest)) => ["highest {highest}"]
        (some(lowest), some(highest)) => ["lowest {lowest},", "highest {highest}"]
      }
    }
  }
}

// Returns none if neither side is bounded.
fn degrees_text(least: Degrees?, most: Degrees?) -> Text? {
  (from, to) = (least else dial_min, most else dial_max)
  if from == to { return "{from}°" }
  match (least, most) {
    (none, none) => none
    (some(_), none) => "{from}° or more"
    (none, some(_)) => "{to}° or less"
    (some(_), some(_)) => "{from}–{to}°"
  }
}

// The answer to the title's question. `ranked` and `names` each have the whole office.
pub fn blame_text(ranked: [Charge], names: [Text]) -> Text {
  blamed = culprits(ranked).map(person => names[person])
  if blamed.size == names.size { return "Everyone did. And all are equally to blame." }
  "Everyone did. But mostly {listed(blamed, "and")}."
}

pub fn listed(names: [Text], last_link: Str) -> Text {
  if names.size <= 2 { return names.join(" {last_link} ") }
  "{names[0]}, {listed(names[1..], last_link)}"
}
