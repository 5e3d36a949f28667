// A slate to draw on. Each character cell holds either a letter or a Braille pattern of 2 by 4
// dots, which are about as far apart across as down, so circles come out round.
import ./page { Ink, Page, Run }

data Cell { dots: u8 = 0, letter: Char? = none, ink: Ink = :chalk }

pub type Canvas { pub readonly columns: Size, pub readonly rows: Size, cells: List<Cell> }

const dot_bits: [u8; 8] = [0x01, 0x08, 0x02, 0x10, 0x04, 0x20, 0x40, 0x80]

pub fn Canvas.new(columns: Size, rows: Size) -> Canvas {
  Canvas { columns, rows, cells: List.filled(columns * rows, Cell {}) }
}

fn Canvas.index(self, column: Int, row: Int) -> Size? {
  if 0 <= column < @columns and 0 <= row < @rows { row * @columns + column } else { none }
}

// Whatever is drawn past an edge is left out. A cell has the ink that was last used in it.
pub fn Canvas.dot(edit self, x: Int, y: Int, ink: Ink) {
  edit cell = @cells[@index(x.floor_div(2), y.floor_div(4)) else return]
  if cell.letter is not none { return }
  cell.dots |= dot_bits[y.floor_mod(4) * 2 + x.floor_mod(2)]
  cell.ink = ink
}

// Draws a dot for each # in the picture, whose bottom left corner is at (x, y).
pub fn Canvas.stamp(edit self, picture: Str, x: Int, y: Int, ink: Ink) {
  lines = picture.lines()
  for down, line in lines {
    for across, byte in line.bytes {
      if byte == '#' { @dot(x + across, y - (lines.size - 1) + down, ink) }
    }
  }
}

// Each character has to be one column wide, so this isn't for names or notes.
pub fn Canvas.write(edit self, column: Int, row: Int, text: Str, ink: Ink) {
  for offset, letter in text.char_list() {
    if @index(column + offset, row) is some(index) { @cells[index] = Cell { letter, ink } }
  }
}

pub fn Canvas.is_blank(self, column: Int, row: Int) -> Bool {
  cell = @cells[@index(column, row) else return true]
  cell.dots == 0 and cell.letter is none
}

pub fn Canvas.has_letter(self, column: Int, row: Int) -> Bool {
  @cells[@index(column, row) else return false].letter is not none
}

// Writes the text only if all of it fits with a space on each side, since a label that's cut
// would lie. Returns whether it did.
pub fn Canvas.label(edit self, column: Int, row: Int, text: Str, ink: Ink) -> Bool {
  end = column + text.char_count()
  if column < 0 or end > @columns or not (0 <= row < @rows) { return false }
  for each in column - 1..=end {
    if not @is_blank(each, row) { return false }
  }

  @write(column, row, text, ink)
  true
}

// Like `label`, but centers the text on the column as nearly as the edges allow.
pub fn Canvas.label_around(edit self, column: Int, row: Int, text: Str, ink: Ink) -> Bool {
  size = text.char_count()
  @label(max(min(column - size / 2, @columns - size), 0), row, text, ink)
}

// Adds the rows to the page, apart from blank ones at the top and the bottom.
pub fn Canvas.show(self, edit page: Page) {
  is_marked =
    List.filled_by(@cells.size, index => not @is_blank(index % @columns, index / @columns))
  first = is_marked.find(true) else return
  last = is_marked.find_last_where(marked => marked) else return
  for row in first / @columns..=last / @columns { page.lines.push(@runs(row)) }
}

fn Canvas.runs(self, row: Size) -> List<Run> {
  cells = @cells[row * @columns..(row + 1) * @columns]
  cells.chunks_by(cell => cell.ink).map(run => {
    var text = ""
    for cell in run { text.push_char(cell.shown()) }
    Run { text, ink: run[0].ink }
  })
}

fn Cell.shown(self) -> Char {
  if @letter is some(letter) { return letter }
  if @dots == 0 { return ' ' }
  Char.of(0x2800 + u32(@dots)) else panic("every Braille pattern is a character")
}

// Returns a number from 0 to 99 that's fixed for each dot, to give chalk its grain.
pub fn grain(x: Int, y: Int) -> Int {
  mixed = (u32.wrap(x) *% 0x9e37_79b1) ^ (u32.wrap(y) *% 0x85eb_ca6b)
  Int(((mixed ^ (mixed >> 15)) *% 0x2c1b_3c6d) >> 12) % 100
}

test "dots and labels share a canvas, and a label is never cut or crowded" {
  var canvas = Canvas(6, 3), page = Page.new(20)
  canvas.stamp("#.\n.#", 0, 5, :chalk)
  canvas.dot(-1, 99, :chalk)
  expect not canvas.label(1, 1, "12", :chalk)
  expect not canvas.label(4, 1, "123", :chalk)
  expect canvas.label_around(5, 1, "123", :chalk)
  canvas.show(edit page)
  expect page.render(:plain) == " ⠑  123\n"
}
