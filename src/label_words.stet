// Chooses the words for each dish's label, so that no two on a page read alike.
import markup
import unicode
import ./lettering
import ./sheet

pub const most_columns = 32

// Labels read alike if they differ only as a name may, or in ways that the picture doesn't show.
fn reading_of(words: Str) -> Text {
  written: Html = "{words}"
  var visible = ""
  for letter in written.xml().chars {
    if not unicode.is_default_ignorable(letter) { visible.push_char(letter) }
  }

  sheet.key_of(unicode.words(visible).join(" ").replace(" …", "…"))
}

// Returns each dish's name cut short, or whole if another's would read like that. Even whole names
// may read alike, as they do if one has an invisible character, and then all but the first get
// none.
pub fn choose(names: [Text]) -> List<Text?> {
  cut = names.map(name => unicode.truncate(name, most_columns))
  alike = cut.group_by(words => reading_of(words))
  var chosen = List<Text?>(), taken = Set<Text>()
  for at, name in names {
    words = if alike[reading_of(cut[at])].size > 1 { lettering.with_breaks(name) } else { cut[at] }
    chosen.push(if taken.add(reading_of(words)) { words } else { none })
  }

  chosen
}
