// The shapes that all the parts of the picture are drawn with.
import markup
import ./geometry { Area, Segment, Spot }

pub fn px(length: F64) -> Text { length.to_fixed(2) }

pub fn points(spots: [Spot]) -> Text { spots.map(spot => "{px(spot.x)},{px(spot.y)}").join(" ") }

// `class` names a rule in style.html.
pub fn line(class: Str, from: Spot, to: Spot) -> Html {
  "<line class='{class}' x1='{px(from.x)}' y1='{px(from.y)}' x2='{px(to.x)}' y2='{px(to.y)}'/>\n"
}

pub fn segment(class: Str, ends: Segment) -> Html { line(class, ends.from, ends.to) }

pub fn rectangle(class: Str, area: Area) -> Html {
  (width, height) = (area.right - area.left, area.bottom - area.top)
  "<rect class='{class}' x='{px(area.left)}' y='{px(area.top)}' width='{px(width)}' height='{px(height)}'/>\n"
}

pub fn circle(class: Str, center: Spot, radius: F64) -> Html {
  "<circle class='{class}' cx='{px(center.x)}' cy='{px(center.y)}' r='{px(radius)}'/>\n"
}

pub fn text(class: Str, at: Spot, words: Str) -> Html {
  "<text class='{class}' x='{px(at.x)}' y='{px(at.y)}'>{words}</text>\n"
}

pub fn lowered(class: Str, down: F64, parts: Html) -> Html {
  "<g class='{class}' transform='translate(0 {px(down)})'>\n{parts}</g>\n"
}
