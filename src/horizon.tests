import ./helpers { dots_of, survey_of }

// Returns the lines of a view 50 columns wide, whose course runs from column 5 to column 43.
fn view(log: [(Int, Amount)], goal: Int) -> List<Text> {
  var page = Page.new(50)
  draw(edit page, survey_of(log, goal: Amount(goal)))
  page.render(:plain).lines().map(line => Text(line))
}

test "the raft and each mark stand where their numbers say, even behind the start" {
  (total, low) = each((10, 0), (57, 0), (76, 0), (-19, -19), (-76, -76))
  lines = view([(0, 70), (1, Amount(total - 70))], goal: 76)
  [.., water, numbers] = lines else panic("the numbers are under the water")

  var labeled = List<Int>()
  for column, mark in water.char_list() {
    if mark is not '┬' | '◆' { continue }
    start = (numbers[..column].find_last(' ') else panic("there's a margin")) + 1
    number = numbers[start..].trim().cut(' ').0.to_int() else panic("each mark has a number")
    expect column == 5 + (number - low) * 38 / (76 - low)
    expect (mark == '◆') == (number == total)
    labeled.push(number)
  }

  expect labeled.has(total) and labeled.has(0) and labeled.has(76)

  // The raft is all that's drawn in dots, and its middle is over the total.
  across = dots_of(lines.map(line => line[..])).map(((x, _)) => x)
  here = water.char_list().find('◆') else panic("the total is marked")
  expect across.min() == here * 2 - 8 and across.max() == here * 2 + 11
}

test "the course ends at the goal, however far the raft once went" {
  [.., water, numbers] = view([(0, 200), (1, -110)], goal: 100) else panic("there's a course")
  expect water.ends_with("◆×××┬") and numbers.ends_with("100")

  // It has arrived, so it's at the end.
  [.., landed, _] = view([(0, 200), (1, -80)], goal: 100) else panic("there's a course")
  expect landed.ends_with("◆")
}
