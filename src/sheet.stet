// Reads the owner's CSV files, and says where a mistake is.
import csv
import time
import unicode
import ./fraction { Fraction }

pub data Sheet { file: Text, text: Text }

pub data Place { file: Text, line: Int }

// The message begins with the file and the line, if there are any.
pub data Mistake { message: Text }

pub fn Place.mistake(self, message: Str) -> Mistake {
  Mistake { message: "{@file}, line {@line}: {message}" }
}

// A name as it was typed, and the key by which it's compared.
pub data Name { text: Text, key: Text }

// Case is ignored. Turkish pairs I with ı and İ with i, and English pairs I with i, so all four are
// one letter here. name_key leaves İ as an i with a dot to go over it.
pub fn key_of(name: Str) -> Text {
  unicode.name_key(name).replace("ı", "i").replace("i\u{307}", "i")
}

pub type Row { file: Str, headings: [Text], reader: read csv.Reader }

// Every one of `columns` has to be there once, so that a misspelled heading isn't read as empty
// cells. The other headings may repeat, which csv.named_reader wouldn't allow.
pub fn Sheet.each_row(self, columns: [Str], handle: fn(Row) fails Mistake) fails Mistake {
  {
    var reader = csv.reader(@text, ',')
    headings: List<Text> = if reader.next() { reader.row.map(cell => key_of(cell)) } else { [] }
    for column in columns {
      match headings.count(heading => heading == column) {
        1 => {}
        0 => fail Mistake { message: "{@file}: there's no column called {column}" }
        else => fail Mistake { message: "{@file}: there's more than one column called {column}" }
      }
    }

    while reader.next() {
      row = Row { file: @file, headings, reader }
      if reader.row.size != headings.size {
        fail row.mistake("a row has a different number of cells than the header")
      }

      if not reader.row.all(cell => cell.is_blank()) { handle(row) }
    }
  } catch csv.ParseError(e) {
    fail Place { file: @file, line: e.line }.mistake("{e.kind.message()}")
  }
}

pub fn Row.line(self) -> Int { @reader.line }

pub fn Row.place(self) -> Place { Place { file: @file, line: @line() } }

pub fn Row.mistake(self, message: Str) -> Mistake { @place().mistake(message) }

pub fn Row.cell(self, column: Str) -> Str {
  at = @headings.find_where(heading => heading == column)
    else panic("the column was passed to each_row")
  unicode.trim(@reader.row[at])
}

pub fn Row.bad_cell(self, column: Str, expected: Str) -> Mistake {
  @mistake("{column} should be {expected}, but it's \"{@cell(column)}\"")
}

pub fn Row.name(self, column: Str) -> Name {
  text = @cell(column)
  if text.is_empty() { fail @mistake("{column} is blank") }
  Name { text, key: key_of(text) }
}

pub fn Row.number(self, column: Str) -> Fraction {
  fraction.parse(@cell(column)) else fail @bad_cell(column, "a number such as 4.50")
}

pub fn Row.count(self, column: Str) -> Size {
  number = @cell(column).to_int() else fail @bad_cell(column, "a whole number")
  Size.of(number) else fail @bad_cell(column, if number < 0 { "0 or more" } else { "smaller" })
}

pub fn Row.date(self, column: Str) -> time.Date {
  time.Date.parse(@cell(column)) else fail @bad_cell(column, "a date such as 2026-11-30")
}
