// What the page says beside a suspect. This never looks at the answer, so it gives nothing away.
import ./dial { Degrees, Limit, Person, Range }
import ./notebook { Mark, Notebook, leave_open }

// The marks on one limit, leaving aside what follows from those on the other. A side that hasn't
// been marked is none.
pub data Marked { least: Degrees?, most: Degrees? }

pub type Summary = settled(Range) | open(low: Marked, high: Marked)

pub fn summarize(notes: Notebook, person: Person, headcount: Size) -> Summary {
  require person < headcount

  // It says only what follows from the marks, and leaves none of that out.
  claim every range: Range {
    result.admits(range) == leave_open(notes.marks, person, range)
  }

  // It's only open while the marks leave a choice, and then each limit goes by its own marks.
  claim if result is :open(low, high) {
    low.sums_up(notes.marks, Limit { person, end: :low })
      and high.sums_up(notes.marks, Limit { person, end: :high })
      and every range: Range {
        if result.admits(range) {
          any other: Range { other != range and result.admits(other) }
        }
      }
  }

  known = notes.known(headcount)[person]
  if known.is_exact() { return :settled(known.coldest) }
  :open(
    marked(notes.marks, Limit { person, end: :low }),
    marked(notes.marks, Limit { person, end: :high }),
  )
}

fn marked(marks: [Mark], limit: Limit) -> Marked {
  claim result.sums_up(marks, limit)

  own = marks.filter(mark => mark.limit == limit)
  Marked {
    least: own.filter(mark => mark.relation != :at_most).map(mark => mark.degrees).max(),
    most: own.filter(mark => mark.relation != :at_least).map(mark => mark.degrees).min(),
  }
}

spec fn Summary.admits(self, range: Range) -> Bool {
  match self {
    :settled(only) => range == only
    :open(low, high) => low.has(range.low) and high.has(range.high)
  }
}

spec fn Marked.has(self, degrees: Degrees) -> Bool {
  (if @least is some(least) { least <= degrees }) and if @most is some(most) { degrees <= most }
}

// It allows just what the limit's own marks do, and is empty just if there are none.
spec fn Marked.sums_up(self, marks: [Mark], limit: Limit) -> Bool {
  (@least is none and @most is none) == marks.all(mark => mark.limit != limit)
    and every degrees: Degrees {
      @has(degrees) == every mark in marks { mark.limit != limit or mark.holds_at(degrees) }
    }
}
