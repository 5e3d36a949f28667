// Whole lines of chalk on slate, fitted to a width.
import colors { ColorSupport }
import printf
import unicode
import unicode/wrapping

pub type Columns = Int where 20 <= it <= 1000

// Each ink has a code for terminals with true color, with 256 colors and with 16.
pub table Ink | rgb: Str      | indexed: Int | basic: Int {
  chalk       | "226;224;214" | 253          | 37
  bright      | "255;246;205" | 230          | 97
  faint       | "138;150;158" | 246          | 37
  water       | "176;212;222" | 152          | 96
  deep        | "104;140;160" | 67           | 36
  storm       | "240;160;140" | 216          | 91
  palm        | "176;210;160" | 151          | 92
}

pub data Run { text: Text, ink: Ink }

// `width` is the room between the margins.
pub data Page { width: Int, lines: List<List<Run>> = [] }

pub fn Page.new(columns: Columns) -> Page { Page { width: columns - 2 } }

pub fn Page.blank(edit self) { @lines.push([]) }

pub fn Page.line(edit self, text: Str, ink: Ink = :chalk) { @lines.push([Run { text, ink }]) }

// Wraps the text at its spaces. A word is never cut, so a sum reads the same at any width.
pub fn Page.say(edit self, text: Str, ink: Ink = :chalk, indent: Size = 0) {
  room = F64(@width - indent)
  for row in wrapping.at_spaces(text, room, word => F64(unicode.display_width(word))) {
    @line("{" ".repeat(indent)}{row}", ink)
  }
}

// Writes a title with a rule after it, and the aside at the right or on a line of its own.
pub fn Page.heading(edit self, title: Str, aside: Str) {
  capitals = unicode.upper(title)
  rule = @width - unicode.display_width(capitals) - unicode.display_width(aside) - 2
  if rule < 2 {
    @say(capitals, :bright)
    if not aside.is_empty() { @say(aside) }
    return
  }

  @lines.push([
    Run { text: capitals, ink: :bright },
    Run { text: " {"─".repeat(rule)}{if aside.is_empty() { "─" } else { " " }}", ink: :faint },
    Run { text: aside, ink: :chalk },
  ])
}

pub data Column { title: Text, align: unicode.Align = :left }

const least_wrapped_width = 16

// Writes a table, and wraps its last column if need be. If the others leave too little room for
// that, each row becomes a short paragraph, so no cell is lost.
pub fn Page.tabulate(edit self, columns: [Column], take rows: List<List<Text>>) {
  rows.insert(0, columns.map(column => column.title))
  widths = List.filled_by(columns.size, index => {
    rows.map(row => unicode.display_width(row[index])).max() else 0
  })

  last = columns.size - 1
  room = @width - widths[..last].sum(width => width + 2)
  if room < min(widths[last], least_wrapped_width) {
    @write_paragraphs(columns, rows[1..])
    return
  }

  for number, row in rows {
    var lead = ""
    for index in 0..last {
      lead += match columns[index].align {
        :left => unicode.pad_end(row[index], widths[index] + 2)
        :right => unicode.pad_start("{row[index]}  ", widths[index] + 2)
      }
    }

    ink: Ink = if number == 0 { :faint } else { :chalk }
    @hang(Run { text: lead, ink }, row[last], ink)
  }
}

// Writes the lead, and wraps the text in the room to its right.
pub fn Page.hang(edit self, lead: Run, text: Str, ink: Ink = :chalk) {
  indent = unicode.display_width(lead.text)
  var beside = Page { width: @width - indent }
  beside.say(text, ink)
  @lines.push([lead] + (beside.lines.first() else []))
  for runs in beside.lines.last_items(max(beside.lines.size - 1, 0)) {
    @lines.push([Run { text: " ".repeat(indent), ink }] + runs)
  }
}

fn Page.write_paragraphs(edit self, columns: [Column], rows: [List<Text>]) {
  for row in rows {
    var parts = List<Text>()
    for index in 1..row.size {
      if not row[index].is_empty() { parts.push("{columns[index].title} {row[index]}") }
    }

    @say("{columns[0].title} {row[0]}", :bright)
    @say(parts.join(" · "), indent: 2)
  }
}

// Returns the lines as they're printed. In color, each is padded so that the slate is a rectangle.
pub fn Page.render(self, support: ColorSupport) -> Text {
  var output = ""
  for runs in @lines {
    plain = " {runs.map(run => printf.replace_control_chars(run.text)).join("")}"
    if slate_code(support) is some(slate) {
      output.add("\u{1b}[{slate}m ")
      for run in runs {
        output.add("\u{1b}[{run.ink.code(support)}m{printf.replace_control_chars(run.text)}")
      }

      output.add("{" ".repeat(max(@width + 2 - unicode.display_width(plain), 0))}\u{1b}[0m\n")
    } else {
      output.add("{plain.trim_end()}\n")
    }
  }

  output
}

table slate_code(support: ColorSupport) -> Str? {
  :true_color         => "48;2;36;44;51"
  :ansi256            => "48;5;235"
  :ansi16             => "40"
  :plain or :no_color => none
}

fn Ink.code(self, support: ColorSupport) -> Text {
  match support {
    :true_color => "38;2;{@rgb}"
    :ansi256 => "38;5;{@indexed}"
    :ansi16 | :plain | :no_color => "{@basic}"
  }
}
