// test/columns.py has Chromium lay these tables out, but is skipped where there's no browser.
test "each cell with right-to-left text has a mark on both sides" {
  rows: List<List<Text>> = [["Dish", "Price", "Cost"], ["شيش  طاووق", "ر.س9.50", "-ر.س2.37"]]
  expect in_columns(rows, [:left, :right, :right]).replace("\u{200e}", "|").lines()
    == ["Dish          Price      Cost", "|شيش  طاووق|  |ر.س9.50|  |-ر.س2.37|"]
}

// The last four are invisible, so they aren't right-to-left text.
table Piece | text: Str   | is_right_to_left: Bool {
  arabic    | "ش"         | true
  hebrew    | "ח"         | true
  rial      | "﷼"         | true
  adlam     | "\u{1e900}" | true
  latin     | "ş"         | false
  chinese   | "串"        | false
  shekel    | "₪"         | false
  digit     | "7"         | false
  space     | " "         | false
  tab       | "\t"        | false
  rlm       | "\u{200f}"  | false
  alm       | "\u{61c}"   | false
  override  | "\u{202e}"  | false
  bom       | "\u{feff}"  | false
}

test "the marks change nothing else, and a table with no right-to-left text has none" (
  drawn: List<List<List<Piece>>>,
) {
  rows = drawn.map(row => row.map(cell => cell.map(piece => piece.text).join("")))
  table = in_columns(rows, [:left, :right])
  expect table.replace("\u{200e}", "") == unicode.format_table(rows, [:left, :right])
  expect table.count("\u{200e}")
    == 2 * drawn.sum(row => row.count(cell => cell.any(piece => piece.is_right_to_left)))
}
