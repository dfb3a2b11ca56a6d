// Runs of all kinds of space, for tests to draw.

pub table Space | text: Str {
  ordinary      | " "
  tab           | "\t"
  no_break      | "\u{a0}"
  narrow        | "\u{202f}"
  figure        | "\u{2007}"
  ideographic   | "\u{3000}"
}

// Hands out runs of spaces in turn, and then begins again.
pub data Spaces { runs: List<List<Space>> }

pub fn Spaces.next_run(edit self) -> Text {
  run = @runs.pop() else return ""
  text = run.map(space => space.text).join("")
  @runs.insert(0, run)
  text
}
