// Checks the lookups between a table's rows, which the reported error doesn't cover.

import luster { Direction, Material, Rgb, Row }
import /demo/pearl

data Wrong { what: Text }

Wrong is Shown {
  fn text(self) -> Text { @what }
}

fn at(zenith: F64, azimuth: F64) -> Direction { Direction.from_degrees(zenith, azimuth) }

// The light is at the azimuth `spin`, and the viewer goes half way around from there.
data Grid { step: F64, last: F64, spin: F64 = 0.0 }

fn Grid.rows(self, measure: fn(Direction, Direction) -> Rgb) -> List<Row> {
  var rows = List<Row>()
  for light_zenith in @steps_to(@last) {
    for view_zenith in @steps_to(@last) {
      for azimuth in @steps_to(180.0) {
        (light, view) = (at(light_zenith, @spin), at(view_zenith, @spin + azimuth))
        rows.push(Row { light, view, reflectance: measure(light, view) })
      }
    }
  }

  rows
}

// Both ends are included, so the last step may be short.
fn Grid.steps_to(self, end: F64) -> List<F64> {
  count = (end / @step).ceil().to_int() else panic("a step is positive")
  List.filled_by(count + 1, i => min(F64(i) * @step, end))
}

fn coded(rows: [Row], budget: Int = 1024) -> Material {
  luster.decode(luster.encode(rows, budget).bytes)
}
