// Draws the far view: the quarry, the home shore, and the raft between them at the present total.
import ./amounts { Amount }
import ./canvas { Canvas }
import ./page { Page }
import ./scale { Axis }
import ./survey { Survey }

const quarry = """
  ...###........
  ..######......
  .########.##..
  .############.
  ..###########.
  ...#####.###..
  ...####..###..
  ..###########.
  ##############
  """

const home = """
  ....###...###...
  ..######.######.
  .##...#####...##
  .#..#########..#
  ...##..###..##..
  ...#....#....#..
  ........#.......
  .......##.......
  .......#........
  .......#........
  ......##........
  ....########....
  ..#############.
  ################
  """

// The middle of a raft, 10 dots from its left, stands at the total.
const raft = """
  ............#.......
  ............##......
  ............###.....
  ............####....
  ...####.....#####...
  .########...######..
  .########...#######.
  ####..####..########
  ####..####..########
  .########...######..
  .########...#.......
  ...####.....#.......
  ............#.......
  ####################
  .##################.
  """

const wreck = """
  ...............#....
  ..............###...
  .............#.###..
  ............#...#...
  ..##.......#........
  ..#####...#.........
  ....########........
  .......#######......
  """

const water_row = 4

// The line of water from `low` to `high`, which are at the columns `left` and `right`.
data Course { low: Amount, high: Amount, left: Int, right: Int }

fn Course.column(self, total: Amount) -> Int {
  require @low <= total <= @high, @low < @high, 0 <= @left < @right
  claim (result == @right) == (total == @high)

  @left + scale.position(total, @low, @high, @right - @left)
}

fn Course.new(voyage: Survey, left: Int, right: Int) -> Course {
  require 0 <= left < right

  // The raft touches land just when it has made its goal, and until then Yap stands at the goal.
  claim (result.column(voyage.total) == right) == (voyage.total >= voyage.goal)
  claim if voyage.total < voyage.goal { result.column(voyage.goal) == right }

  Course { low: min(voyage.total, 0), high: max(voyage.total, voyage.goal), left, right }
}

pub fn draw(edit page: Page, voyage: Survey) {
  has_islands = page.width >= 50
  margin = if has_islands { 13 } else { 5 }
  course = Course(voyage, left: margin - 1, right: page.width - margin - 1)

  var canvas = Canvas(page.width, water_row + 2)
  keel = water_row * 4 - 1
  if has_islands {
    canvas.stamp(quarry, 0, keel, :palm)
    canvas.stamp(home, page.width * 2 - 16, keel, :palm)
    canvas.write(1, water_row, "Palau", :palm)
    canvas.write(page.width - 5, water_row, "Yap", :palm)
  }

  here = course.column(voyage.total)
  farthest = min(voyage.farthest(), course.high)
  for column in course.left..=course.right {
    if course.column(0) <= column < here {
      canvas.write(column, water_row, "≈", :water)
    } else if here < column <= course.column(farthest) {
      canvas.write(column, water_row, "×", :storm)
    } else {
      canvas.write(column, water_row, "·", :faint)
    }
  }

  canvas.stamp(if voyage.fate is :abandoned(_) { wreck } else { raft }, here * 2 - 8, keel, :bright)
  canvas.write(here, water_row, "◆", :bright)
  _ = canvas.label_around(here, water_row + 1, amounts.exact(voyage.total), :bright)
  mark_distances(edit canvas, course, voyage.goal, here)
  canvas.show(edit page)
}

fn mark_distances(edit canvas: Canvas, course: Course, goal: Amount, here: Int) {
  most = max((course.right - course.left) / 12, 2)
  step = Axis(course.high, -course.low, most, most).step
  var marks: List<(Amount, Text)> = [(goal, amounts.exact(goal)), (0, "0")]
  for count in course.low.units / step.units..=course.high.units / step.units {
    marks.push((step * count, scale.label(step * count)))
  }

  for (total, text) in marks {
    column = course.column(total)
    if column != here and canvas.label_around(column, water_row + 1, text, :faint) {
      canvas.write(column, water_row, "┬", :faint)
    }
  }
}
