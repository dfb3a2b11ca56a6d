import ./helpers/spacing { Spaces }

fn read_counts(text: Str) -> Text {
  var found = List<Text>()
  Sheet { file: "a.csv", text }.each_row(["dish", "plates"], row => {
    found.push("{row.name("dish").key}={row.count("plates")}")
  }) catch e {
    return e.message
  }

  found.join(" ")
}

test "a spreadsheet's export is read, whatever its case, spaces and extra columns" {
  text = "\u{feff}Plates, Dish ,note\r\n3, Döner ,x\r\n,,\r\n4,\"Fish, chips\",\r\n"
  expect read_counts(text) == "döner=3 fish, chips=4"
}

expect read_counts("dish,note,plates,note\na,x,1,y\n") == "a=1"
expect read_counts("") == "a.csv: there's no column called dish"
expect read_counts("dish,plate\n") == "a.csv: there's no column called plates"
expect read_counts("dish,plates,Dish\n") == "a.csv: there's more than one column called dish"
expect read_counts("dish,plates\n,1\n") == "a.csv, line 2: dish is blank"

expect read_counts("dish,plates\n\na,-1\n")
  == `a.csv, line 3: plates should be 0 or more, but it's "-1"`

expect read_counts("dish,plates\na,1.5\n")
  == `a.csv, line 2: plates should be a whole number, but it's "1.5"`

expect read_counts("dish,plates\n\"a,1\n") == "a.csv, line 2: {line_break}"
expect read_counts("dish,plates\n\"a\",\"1") == "a.csv, line 2: {line_break}"

expect read_counts("dish,plates\n\"a\"b,1\n")
  == "a.csv, line 2: there's text after a cell's closing quote"

expect read_counts("dish,plates,note\na,1,{"x".repeat(2_000_000)}") == "a=1"

table Remark | typed: Str     | breaks: Bool {
  blank      | ""             | false
  plain      | "raw"          | false
  quoted     | `"cut, raw"`   | false
  inches     | `"12"" round"` | false
  ditto      | `"`            | true
  unclosed   | `"see below`   | true
  two_lines  | "\"a\nb\""     | true
  only_break | "\"\r\n\""     | true
  lone_cr    | "\"a\rb\""     | true
}

// The first line has the headings. Each remark's Bool puts an empty line before its own.
test "every row is read, or else the first with a line break in a cell is named" (
  heading: (Remark, Bool),
  remarks: List<(Remark, Bool)>,
  column: u8,
  is_crlf: Bool,
) {
  var lines = List<Text>(), read = List<Text>(), first_broken: Int? = none
  for at, (remark, has_gap) in [heading] + remarks {
    var cells: List<Text> = if at == 0 { ["dish", "plates"] } else { ["d{at}", "{at}"] }
    if at > 0 { read.push(cells.join("=")) }
    cells.insert(Int(column) % 3, remark.typed)
    if has_gap { lines.push("") }
    lines.push(cells.join(","))
    if remark.breaks and first_broken is none { first_broken = lines.size }
  }

  outcome = read_counts(lines.map(line => line + if is_crlf { "\r\n" } else { "\n" }).join(""))
  if first_broken is some(line) {
    expect outcome.starts_with("a.csv, line {line}: ") and outcome.contains(`A stray " may be`)
  } else {
    expect outcome == read.join(" ")
  }
}

// Returns the cells of a file's one row, which is under the headings a, b and c.
fn cells_in(text: Str) -> List<Text> {
  var cells = List<Text>()
  Sheet { file: "a.csv", text }.each_row(["a", "b", "c"], row => {
    for column in ["a", "b", "c"] { cells.push(row.cell(column)) }
  })

  cells
}

// Those with no `read` are mistakes.
table Cell     | typed: Str        | read: Str? {
  bare         | "Sea  bass"       | "Sea  bass"
  empty        | ""                | ""
  quoted       | `"Grill, hot"`    | "Grill, hot"
  quoted_empty | `""`              | ""
  quoted_list  | `"""a"" , ""b"""` | `"a" , "b"`
  quoted_space | `"12"" ""x"`      | `12" "x`
  text_before  | `Hot "grill"`     | none
  text_after   | `"Hot" grill`     | none
  two_quoted   | `"Hot" "grill"`   | none
  inches       | `12" round`       | none
  unclosed     | `"Hot`            | none
}

test "spaces around a cell, quoted or not, change nothing that's read or refused" (
  cells: (Cell, Cell),
  drawn: Spaces,
  has_byte_order_mark: Bool,
) {
  var spaces = drawn
  rows = [[`"a"`, "b", `"c"`], [cells.0.typed, "x", cells.1.typed]].map(row => {
    row.map(cell => "{spaces.next_run()}{cell}{spaces.next_run()}").join(",")
  })

  text = "{if has_byte_order_mark { "\u{feff}" } else { "" }}{rows.join("\r\n")}"
  if cells.0.read is some(first) and cells.1.read is some(last) {
    expect cells_in(text) == [first, "x", last]
  } else {
    expect cells_in(text) fails Mistake { .. }
  }
}

// Each has its capital at the same place in `capitals`. Turkish pairs ı with I, and i with İ.
const letters = "abcçdeéfgğhıiijklmnoöprsştuüvyzøžжγσς '"
const capitals = "ABCÇDEÉFGĞHIIİJKLMNOÖPRSŞTUÜVYZØŽЖΓΣΣ '"

fn key_as_read(name: Str) -> Text { read_counts("dish,plates\n{name},1") }

test "a name is the same whichever of its letters are capitals" (picks: List<(u8, Bool)>) {
  var small = "x", mixed = "x"
  for (pick, is_capital) in picks {
    at = Int(pick) % letters.char_count()
    small.push_char(letters.char_list()[at])
    mixed.push_char((if is_capital { capitals } else { letters }).char_list()[at])
  }

  expect key_as_read(mixed) == key_as_read(small)
  expect key_as_read(unicode.nfd(mixed)) == key_as_read(small)
}

test "a plain name has the same key by the quick way as by the slow one" {
  letter = Char(u8(each(0..128)))
  for name in ["{letter}", "A{letter}b", "{letter}a {letter} B{letter}"] {
    expect key_of(name) == key_of("{name}\u{a0}")
  }
}

test "a space between words still counts" {
  expect key_as_read("Sea bass") != key_as_read("Seabass")
  expect key_as_read("Sea bass") != key_as_read("Se abass")
}

test "names with different accents stay different" {
  names = ["sis", "şis", "şiş", "sîs", "sís", "sus", "süs", "sos", "sös"]
  expect Set.of(names.map(name => key_as_read(name))).size == names.size
}
