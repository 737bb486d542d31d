// What the measured highlights say of the ones between them.
//
// In the mirror direction, the gloss is at its first knot and the balance at its last, so a lookup
// there only runs along the color curve. A coarse table has a highlight for every few knots of that
// curve. The knots between are set by much dimmer rows, which would let the highlight go out.

import ./angles { locate }
import ./material { Rgb }
import ./measurements { Point }
import ./term { gloss_knots, spread_knots }

pub type SpreadKnot = Int where 0 <= it < spread_knots

// The dimmest and the brightest value of each color, among some highlights.
pub data Bracket { low: Rgb, high: Rgb }

fn Bracket.widen(edit self, other: Bracket) {
  for c in 0..3 {
    (@low[c], @high[c]) = (min(@low[c], other.low[c]), max(@high[c], other.high[c]))
  }
}

// Returns each spread knot that has a measured highlight on both sides, with the bracket of the
// nearest ones.
pub fn brackets_of(points: [Point]) -> List<(SpreadKnot, Bracket)> {
  // The highlights between each knot and the next.
  var stretches = List<Bracket?>.filled(spread_knots, none)
  for point in points {
    if locate(point.position.gloss, gloss_knots).knot > 0 { continue }
    knot = Int(locate(point.position.spread, spread_knots).knot)
    var bracket = Bracket { low: point.reflectance, high: point.reflectance }
    if stretches[knot] is some(others) { bracket.widen(others) }
    stretches[knot] = bracket
  }

  var brackets = List<(SpreadKnot, Bracket)>()
  for knot in 0..spread_knots {
    var bracket = stretches[..knot].filter_map(stretch => stretch).last() else continue
    bracket.widen(stretches[knot..].filter_map(stretch => stretch).first() else continue)
    brackets.push((knot, bracket))
  }

  brackets
}
