// Arrows for the dishes that new prices would move to another quarter. Sales are taken to stay the
// same, so an arrow is always level.
import markup
import ./bubbles { Bubble }
import ./geometry { Area, Segment, Spot }
import ./plot { Plot }
import ./review { Comparison }
import ./svg

const head_length = 10.0
const head_half_width = 5.0

// It runs from the middle of the dish's bubble to where that would be.
pub data Arrow { dish: Text, tail: Spot, tip: Spot, is_gain: Bool }

pub fn of(compared: Comparison, scales: Plot, dishes: [Bubble]) -> List<Arrow> {
  spec line = compared.lines.profitable_from
  spec crossing = dishes.filter(bubble => {
    plate = bubble.plate
    plate.price - max(plate.cost, plate.new_cost)
      < line
      <= plate.price - min(plate.cost, plate.new_cost)
  })

  claim result.size == crossing.size
  claim every at, bubble in crossing {
    result[at].dish == bubble.plate.name
      and identical(result[at].tail, bubble.center)
      and result[at].is_gain == (bubble.plate.new_cost < bubble.plate.cost)
  }

  dishes.filter(bubble => compared.move_of(bubble.plate) is not none).map(bubble => Arrow {
    dish: bubble.plate.name,
    tail: bubble.center,
    tip: Spot {
      ..bubble.center,
      x: scales.across.pixel(compared.currency.amount(bubble.plate.new_profit())),
    },
    is_gain: bubble.plate.new_profit() > bubble.plate.profit(),
  })
}

pub fn Arrow.extent(self) -> Area {
  Segment { from: @tail, to: @tip }.bounds().grown(head_half_width)
}

// The head is always full size, so that a move of one coin can still be seen.
pub fn Arrow.draw_shape(self) -> Html {
  back = if @is_gain { -1.0 } else { 1.0 }
  neck = @tip.moved(back * head_length, 0.0)
  shaft_end = @tip.moved(back * min(head_length, (@tip.x - @tail.x).abs()), 0.0)
  corners = [@tip, neck.moved(0.0, head_half_width), neck.moved(0.0, -head_half_width)]
  points = svg.points(corners)
  "{svg.line("shaft", @tail, shaft_end)}<polygon points='{points}'/>"
}

pub fn Arrow.draw(self) -> Html {
  "<g class='arrow'><title>{@dish}</title>{@draw_shape()}</g>\n"
}
