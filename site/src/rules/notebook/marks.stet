// Marking a limit, and what the marks say of each range.
part of notebook

pub fn Notebook.toggle(edit self, mark: Mark) {
  claim @marks.has(mark) != (old @marks).has(mark) and @visits == old @visits
  claim @crossings == old @crossings
  claim @disturbs_only_rivals(old self, mark)
  claim every other in old @marks {
    if other.limit.person != mark.limit.person { @marks.has(other) }
  }

  claim every puzzle: Puzzle {
    if (old self).is_playable(puzzle) and mark.limit.person < puzzle.headcount() {
      @is_playable(puzzle)
    }
  }

  if @marks.has(mark) { @erase(mark) } else { @write(mark) }
}

pub fn Notebook.write(edit self, mark: Mark) {
  claim @marks.has(mark) and @visits == old @visits and @crossings == old @crossings
  claim @disturbs_only_rivals(old self, mark)
  claim every other in old @marks {
    if other.limit.person != mark.limit.person { @marks.has(other) }
  }

  claim every puzzle: Puzzle {
    if (old self).is_playable(puzzle) and mark.limit.person < puzzle.headcount() {
      @is_playable(puzzle)
    }
  }

  @marks.retain(earlier => not mark.replaces(earlier))
  @marks.push(mark)
  prove every range: Range {
    if leave_open(old @marks, mark.limit.person, range) {
      leave_open(@marks, mark.limit.person, mark.nearest(range))
    }
  }
}

pub fn Notebook.erase(edit self, mark: Mark) {
  claim @visits == old @visits and @crossings == old @crossings
  claim every other: Mark {
    @marks.has(other) == (other != mark and (old @marks).has(other))
  }

  claim every puzzle: Puzzle {
    if (old self).is_playable(puzzle) { @is_playable(puzzle) }
  }

  @marks.retain(other => other != mark)
}

// A new mark replaces one of the same kind, and any that couldn't be true along with it.
fn Mark.replaces(self, earlier: Mark) -> Bool {
  if earlier.limit.person != @limit.person { return false }
  if earlier.limit == @limit and earlier.relation == @relation { return true }
  not Bounds {}.within(earlier.limit.end, earlier.span()).within(@limit.end, @span()).is_possible()
}

pub fn Mark.span(self) -> Span {
  claim every degrees: Degrees { result.has(degrees) == @holds_at(degrees) }

  match @relation {
    :exactly => Span.only(@degrees)
    :at_least => Span { least: @degrees, most: dial_max }
    :at_most => Span { least: dial_min, most: @degrees }
  }
}

// What the marks say of each person's range.
pub fn Notebook.known(self, headcount: Size) -> List<Bounds> {
  claim result.size == headcount
  claim every person, bounds in result {
    every range: Range { bounds.admits(range) == leave_open(@marks, person, range) }
  }

  var known = List.filled(headcount, Bounds {})
  for mark in @marks { known = supposing(known, mark.limit, mark.span()) }
  known
}

// No other mark has been added. One has only gone if it was of the same kind, or if no range could
// make both true.
pub spec fn Notebook.disturbs_only_rivals(self, earlier: Notebook, mark: Mark) -> Bool {
  (every other in @marks { other == mark or earlier.marks.has(other) })
    and every other in earlier.marks {
      @marks.has(other)
        or (other.limit == mark.limit and other.relation == mark.relation)
        or (other.limit.person == mark.limit.person
          and every range: Range { not (mark.is_true_of(range) and other.is_true_of(range)) })
    }
}

// The range that's most like this one, of those that the mark is true of.
spec fn Mark.nearest(self, range: Range) -> Range {
  value = range.at(@limit.end)
  moved = if @holds_at(value) { value } else { @degrees }
  match @limit.end {
    :low => Range { low: moved, high: max(moved, range.high) }
    :high => Range { low: min(moved, range.low), high: moved }
  }
}
