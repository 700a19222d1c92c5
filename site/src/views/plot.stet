// Where things go on a day's chart.
import ../rules/dial { dial_max, dial_min }
import ../rules/trace { Step }

pub const width = 400
pub const height = 2 * margin + (dial_max - dial_min) * degree_height

// The first and the last readings stand at these. day.css pads the row of visits to match.
pub const left = 36
pub const right = 384

const margin = 14
const degree_height = 10

pub fn y(degrees: Int) -> Int { margin + (dial_max - degrees) * degree_height }

// One stretch's part of the chart. It has a share for each visit, and one more for its readings.
pub data Lane { from: Int, to: Int, visits: Size }

pub fn lanes(visit_counts: [Size]) -> List<Lane> {
  shares = visit_counts.sum() + visit_counts.size
  var found = List<Lane>(), used = 0, from = left
  for visits in visit_counts {
    used += visits + 1
    to = left + (right - left) * used / shares
    found.push(Lane { from, to, visits })
    from = to
  }

  found
}

expect lanes([1, 3])
  == [Lane { from: 36, to: 152, visits: 1 }, Lane { from: 152, to: 384, visits: 3 }]

// The turns before the first visit and after the last are the lane's two readings.
pub fn Lane.x(self, turn: Int) -> Int { @from + (@to - @from) * (turn + 1) / (@visits + 1) }

// The dial's path, as far as it's known exactly.
pub fn Lane.line(self, steps: [Step]) -> Text {
  var path = ""
  for turn, step in steps {
    if turn == 0 { path.add("M{@from} {y(step.found.least)}H{@x(0)}") }
    if step.left.exact() is some(degrees) { path.add("M{@x(turn)} {y(degrees)}H{@x(turn + 1)}") }
  }

  path
}
