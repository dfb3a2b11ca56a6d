// Positions in the picture, and the shapes that all its parts are drawn with.
import markup

pub data Spot { x: F64, y: F64 }

pub fn Spot.moved(self, across: F64, down: F64, times: F64 = 1.0) -> Spot {
  Spot { x: @x + across * times, y: @y + down * times }
}

pub data Area { left: F64, top: F64, right: F64, bottom: F64 }

pub fn px(length: F64) -> Text { length.to_fixed(2) }

pub fn points(spots: [Spot]) -> Text { spots.map(spot => "{px(spot.x)},{px(spot.y)}").join(" ") }

// `class` names a rule in style.html.
pub fn line(class: Str, from: Spot, to: Spot) -> Html {
  "<line class='{class}' x1='{px(from.x)}' y1='{px(from.y)}' x2='{px(to.x)}' y2='{px(to.y)}'/>\n"
}

pub fn rectangle(class: Str, area: Area) -> Html {
  (width, height) = (area.right - area.left, area.bottom - area.top)
  "<rect class='{class}' x='{px(area.left)}' y='{px(area.top)}' width='{px(width)}' height='{px(height)}'/>\n"
}

pub fn text(class: Str, at: Spot, words: Str) -> Html {
  "<text class='{class}' x='{px(at.x)}' y='{px(at.y)}'>{words}</text>\n"
}
