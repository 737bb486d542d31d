// Encodes small, odd tables with room for several terms, whose later terms often gain no more than
// rounding or noise takes away. test/odd_tables.sh runs this.

import luster { Direction, NoiseFloor, Rgb, Row }
import parallel
import random
import /coder/container
import ./wrong { Wrong }

const table_count = 400
const max_terms = 5

// How the values in a table differ from each other.
type Pattern = flat | last_bits | noisy | on_or_off | wide | any_size

const sizes = [1e-44, 1e-40, 1e-20, 0.3, 1.0, 1e20, 1e28]
const floors: List<NoiseFloor> = [1e-45, 1e-20, 0.01, 0.01, 3e38]
const row_counts = [1, 1, 2, 3, 6, 12, 100]

fn main() {
  term_counts = parallel.filled_by(table_count, check_table).filter_map(count => count)

  // An encoder that stopped early would pass all the other checks.
  mean = F64(term_counts.sum()) / F64(term_counts.size)
  if mean < 3.0 {
    fail Wrong { what: "the tables only have {mean} terms on average" }
  }
}

// Returns the number of terms that were kept, or none for a matte table, which needs few.
fn check_table(seed: Int) -> Size? {
  var rng = random.new(seed)
  rows = odd_rows(edit rng)
  floor = floors[rng.below(floors.size)]
  encoding = luster.encode(rows, 8 + 126 * max_terms, floor)
  terms = encoding.bytes[4..encoding.bytes.size - 4]
  error = plain_error(terms, rows, floor)
  black = plain_error([], rows, floor)
  is_in_range =
    encoding.errors.all(each => each.is_finite() and 0.0 <= each <= black * (1.0 + 1e-12))
  if not is_in_range or not encoding.error().is_near(error, 1e-12 * error) {
    fail Wrong { what: "table {seed} reports {encoding.errors}, and its bytes have {error}" }
  }

  for start in 0..terms.size by 126 {
    without = plain_error(concat([terms[..start], terms[start + 126..]]), rows, floor)
    if without <= error {
      fail Wrong {
        what: "table {seed}'s error is {error}, or {without} without term {start / 126}",
      }
    }
  }

  if rows.all(row => row.reflectance == rows[0].reflectance) { none } else { encoding.term_count() }
}

fn odd_rows(edit rng: random.Rng) -> List<Row> {
  pattern = Pattern.all[rng.below(Pattern.all.size)]
  size = sizes[rng.below(sizes.size)]

  // With steps of 30 degrees, rows often repeat, disagree, or lie on the horizon.
  step = [1, 30][rng.below(2)]
  List.filled_by(row_counts[rng.below(row_counts.size)], _ => {
    light = Direction.from_degrees(angle(edit rng, 90, step), 0.0)
    view = Direction.from_degrees(angle(edit rng, 90, step), angle(edit rng, 180, step))
    var color: Rgb = [0.0; 3]
    for edit value in color { value = F32(min(odd_value(edit rng, pattern, size), 1e28)) }
    Row { light, view, reflectance: color }
  })
}

fn angle(edit rng: random.Rng, most: Int, step: Int) -> F64 {
  F64(rng.below(most / step + 1) * step)
}

fn odd_value(edit rng: random.Rng, pattern: Pattern, size: F64) -> F64 {
  match pattern {
    :flat => size
    :last_bits => size * (1.0 + 1e-6 * rng.float())
    :noisy => size * (1.0 + rng.float())
    :on_or_off => size * F64(rng.below(2))
    :wide => size * F64(rng.below(40) - 20).exp2()
    :any_size => F64(rng.below(245) - 150).exp2()
  }
}

// The error as README.md defines it, from single lookups.
fn plain_error(terms: [u8], rows: [Row], floor: NoiseFloor) -> F64 {
  material = luster.decode(container.wrap(terms))
  var squares = 0.0
  for row in rows {
    measured = row.reflectance else panic("every row here is measured")
    for channel, value in material.reflectance(row.light, row.view) {
      truth = F64(measured[channel])
      ratio = (F64(value) + F64(floor)) / (truth + F64(floor))

      // A ratio that's close to 1 has lost the digits that matter.
      excess = (F64(value) - truth) / (truth + F64(floor))
      squares += (if ratio < 0.5 { ratio.ln() } else { excess.log1p() }).powi(2)
    }
  }

  (squares / F64(3 * rows.size)).sqrt()
}
