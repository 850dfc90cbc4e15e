// Chooses the grid to search.
import ./ground { Axis, Metres, Step, max_metres }
import ./readings { MapKm }

// How far the grid reaches beyond the outermost schools, unless the user says.
const border_metres = 50_000

// A range of kilometres, written as LOW:HIGH.
pub data Span { low: MapKm, high: MapKm } where low <= high

pub Span is Shown {
  fn text(self) -> Text {
    "{@low.text().without_trailing_zeros()}:{@high.text().without_trailing_zeros()}"
  }
}

pub Span is FromText {
  misfit = "must be LOW:HIGH in km, from -10000 to 10000, with at most 3 decimal places"

  fn read(text: Str) -> Span? {
    (before, after) = text.cut(':')
    low = try MapKm.of(try readings.Km.read(before))
    high = try MapKm.of(try readings.Km.read(try after))
    if low <= high { Span { low, high } } else { none }
  }
}

pub fn Span.axis(self, step: Step) -> Axis { Axis.covering(@low.units, @high.units, step) }

// With no span, the axis covers the schools and a border, out to whole kilometres or the map's
// edge.
pub fn axis(span: Span?, schools: [Metres], step: Step) -> Axis {
  require schools.size > 0

  if span is some(chosen) { return chosen.axis(step) }
  (some(least), some(most)) = (schools.min(), schools.max()) else panic("there are schools")
  low = (least - border_metres).floor_div(1000) * 1000
  high = (most + border_metres).ceil_div(1000) * 1000
  Axis.covering(max(low, -max_metres), min(high, max_metres), step)
}
