// Reads the owner's CSV files, and says where a mistake is.
import csv
import time
import unicode
import ./fraction { Fraction }

pub data Sheet { file: Text, text: Text }

pub data Place { file: Text, line: Int }

// The message begins with the file and the line, if there are any.
pub data Mistake { message: Text }

pub fn Place.mistake(self, message: Str) -> Mistake {
  Mistake { message: "{@file}, line {@line}: {message}" }
}

// A name as it was typed, and the key by which it's compared.
pub data Name { text: Text, key: Text }

// Any run of spaces counts as one, and case is ignored. Turkish pairs I with ı and İ with i, and
// English pairs I with i, so all four are one letter here. name_key leaves İ as an i with a dot to
// go over it.
pub fn key_of(name: Str) -> Text {
  // Each row of the sales needs a key, so there's a quick way for plain names.
  if name.bytes.all(byte => byte is ' '..='~') and not name.contains("  ") {
    return name.trim().lower_ascii()
  }

  unicode.name_key(unicode.words(name).join(" ")).replace("ı", "i").replace("i\u{307}", "i")
}

const line_break =
  `a quote isn't closed before a line break, which a cell can't hold. A stray " may be the cause`

// Takes each line as one row, so that a quote can't draw later rows into its cell. `line` is the
// number of the last line that was read.
type Reader { file: Str, lines: List<Str>, line: Size = 0, parser: csv.LineReader }

fn Sheet.reader(self) -> Reader {
  var parser = csv.line_reader(',')
  parser.max_row_bytes = Size.max_items()
  Reader { file: @file, lines: @text.lines(), parser }
}

// Drops the spaces before an opening quote and after a closing one. csv's own trim_around_quotes
// would leave a no-break space.
fn trim_beside_quotes(line: Str) -> Text {
  var pieces = line.split('"').list()

  // Every other piece is outside the quotes. If that's between two and has no comma, it's a
  // mistake, and trimming it could make them one doubled quote.
  for at in 0..pieces.size by 2 {
    if at == 0 or at == pieces.size - 1 or pieces[at].has(',') {
      pieces[at] = unicode.trim(pieces[at])
    }
  }

  pieces.join(`"`)
}

// Reads the next line that isn't empty, or returns false if there's none.
fn Reader.next(edit self) -> Bool {
  while @lines.get(@line) is some(text) {
    @line += 1

    // The two calls are for speed. With one, and the `if` as its argument, a run on a long file of
    // sales with no quotes took about 1.4% more instructions.
    parsed = if text.has('"') {
      @parser.add_line(trim_beside_quotes(text))
    } else {
      @parser.add_line(text)
    }

    match parsed {
      :invalid(kind) => fail @mistake("{kind.message()}")
      :need_input => if @parser.is_mid_row() { fail @mistake(line_break) }
      :row => {
        // A CR on its own is a line break too, and the parser allows it between quotes.
        if text.has('\r') { fail @mistake(line_break) }
        return true
      }
    }
  }

  false
}

fn Reader.mistake(self, message: Str) -> Mistake {
  Place { file: @file, line: @line }.mistake(message)
}

// `positions` says which of the cells is in each of the columns.
pub type Row { file: Str, pub readonly line: Int, columns: [Str], positions: [Size], cells: [Text] }

// Every one of `columns` has to be there once, so that a misspelled heading isn't read as empty
// cells. The other headings may repeat, which csv.named_line_reader wouldn't allow.
pub fn Sheet.each_row(self, columns: [Str], handle: fn(Row) fails Mistake) fails Mistake {
  var reader = @reader()
  headings: List<Text> = if reader.next() {
    reader.parser.row.map(cell => key_of(cell))
  } else {
    []
  }

  var positions = List<Size>()
  for column in columns {
    key = key_of(column)
    positions.push(headings.find(key)
      else fail Mistake { message: "{@file}: there's no column called {column}" })
    if headings.count(heading => heading == key) > 1 {
      fail Mistake { message: "{@file}: there's more than one column called {column}" }
    }
  }

  while reader.next() {
    row = Row { file: @file, line: reader.line, columns, positions, cells: reader.parser.row }
    if row.cells.size != headings.size {
      fail row.mistake("a row has a different number of cells than the header")
    }

    if not row.cells.all(cell => cell.is_blank()) { handle(row) }
  }
}

pub fn Row.place(self) -> Place { Place { file: @file, line: @line } }

pub fn Row.mistake(self, message: Str) -> Mistake { @place().mistake(message) }

pub fn Row.cell(self, column: Str) -> Str {
  at = @columns.find(column) else panic("the column was passed to each_row")
  unicode.trim(@cells[@positions[at]])
}

pub fn Row.bad_cell(self, column: Str, expected: Str) -> Mistake {
  @mistake("{column} should be {expected}, but it's \"{@cell(column)}\"")
}

pub fn Row.name(self, column: Str) -> Name {
  text = @cell(column)
  if text.is_empty() { fail @mistake("{column} is blank") }
  Name { text, key: key_of(text) }
}

pub fn Row.number(self, column: Str) -> Fraction {
  fraction.parse(@cell(column)) else fail @bad_cell(column, "a number such as 4.50")
}

pub fn Row.count(self, column: Str) -> Size {
  number = @cell(column).to_int() else fail @bad_cell(column, "a whole number")
  Size.of(number) else fail @bad_cell(column, if number < 0 { "0 or more" } else { "smaller" })
}

pub fn Row.date(self, column: Str) -> time.Date {
  time.Date.parse(@cell(column)) else fail @bad_cell(column, "a date such as 2026-11-30")
}
