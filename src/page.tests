fn table_at(columns: Columns) -> Text {
  var page = Page.new(columns)
  page.tabulate(
    [
      Column { title: "Voyage" },
      Column { title: "Total", align: :right },
      Column { title: "Note" },
    ],
    [["Novel", "1,200", "nearly there"], ["Debt", "5", ""]],
  )
  page.render(:plain)
}

test "a table keeps every cell when it doesn't fit" {
  expect table_at(40) == " Voyage  Total  Note\n Novel   1,200  nearly there\n Debt        5\n"
  expect table_at(20)
    == " Voyage Novel\n   Total 1,200 ·\n   Note nearly\n   there\n Voyage Debt\n   Total 5\n"
}

test "a sum that's wider than the page isn't cut" {
  var page = Page.new(20)
  page.say("lost 999,999,999,999,999.999 km")
  expect page.render(:plain) == " lost\n 999,999,999,999,999.999\n km\n"
}

test "in color, the slate reaches the edge" {
  var page = Page.new(20)
  page.line("石", :storm)
  expect page.render(:ansi256) == "\u{1b}[48;5;235m \u{1b}[38;5;216m石{" ".repeat(17)}\u{1b}[0m\n"
}

test "a note can't send the terminal an escape sequence" {
  var page = Page.new(20)
  page.say("a\u{1b}[2Jb")
  expect not page.render(:plain).has('\u{1b}')
}

test "a long note wraps in its column" {
  var page = Page.new(26)
  page.tabulate(
    [Column { title: "Day" }, Column { title: "Note" }],
    [["5", "a long note that has to wrap"]],
  )
  expect page.render(:plain) == " Day  Note\n 5    a long note that\n      has to wrap\n"
}
