// Puts the parts of one plot together, from back to front.
import markup
import ./arrows
import ./bubbles
import ./curves
import ./label_words
import ./labels { Board }
import ./plot
import ./review { Comparison, Plate }

// An arrow could hide a bubble below this radius, so those are drawn after the arrows. A leader
// could hide a tiny one, so those are drawn last of all.
const small_radius = 14.0

// What all the panels on a page have in common: the grill time that gets the largest radius, and
// the words for each dish's label, by its name.
pub type Shared { pub readonly most_minutes: F64, wordings: Map<Text, Text?> }

// The scale comes from the whole menu, so that it's the same whichever dishes are shown.
pub fn shared_by(shown: [Plate], whole_menu: [Plate]) -> Shared {
  names =
    shown.sorted_by(plate => -plate.grill_minutes_per_day().to_float()).map(plate => plate.name)
  var wordings = Map<Text, Text?>()
  for at, words in label_words.choose(names) { wordings[names[at]] = words }
  Shared { most_minutes: bubbles.most_grill_minutes(whole_menu), wordings }
}

// Returns the plot, and the dishes that have no label in it.
pub fn draw(compared: Comparison, page: Shared) -> (Html, List<Plate>) {
  scales = plot.of(compared)
  dishes = bubbles.of(compared, scales, page.most_minutes)
  moves = arrows.of(compared, scales, dishes)
  first_small = dishes.partition_point(bubble => bubble.radius >= small_radius)
  first_tiny = dishes.partition_point(bubble => not bubble.is_tiny())

  var board = Board {
    frame: plot.frame,
    targets: dishes.map(bubble => bubble.target(compared, scales)),
    reserved: scales.written_areas(compared) + moves.map(arrow => arrow.extent()),
    divides: scales.divides(),
  }

  // The smallest bubbles are the easiest to overlook, so they choose first.
  var unlabeled = List<Plate>()
  for at, bubble in reverse dishes {
    is_labeled = page.wordings[bubble.plate.name] is some(words) and board.add_label(words, at)
    if not is_labeled { unlabeled.push(bubble.plate) }
  }

  parts = [
    scales.draw(compared),
    curves.draw(compared, scales),
    Html.join(dishes[..first_small].map(bubble => bubble.draw(compared))),
    Html.join(moves.map(arrow => arrow.draw())),
    Html.join(dishes[first_small..first_tiny].map(bubble => bubble.draw(compared))),
    Html.join(board.labels.map(label => label.draw())),
    Html.join(dishes[first_tiny..].map(bubble => bubble.draw(compared))),
  ]

  (Html.join(parts), unlabeled)
}
