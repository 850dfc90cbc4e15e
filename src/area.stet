// Chooses the grid and the speeds to search.
import ./csv_rows { Km, MapKm }
import ./geometry { steps_through }
import ./ground { Axis, Metres, Step, max_metres }

// How far the grid reaches beyond the outermost schools, unless the user says.
const border_metres = 50_000

// A range of kilometres, written as LOW:HIGH.
pub data Span { low: MapKm, high: MapKm } where low <= high

pub Span is Shown {
  fn text(self) -> Text {
    "{@low.text().without_trailing_zeros()}:{@high.text().without_trailing_zeros()}"
  }
}

pub Span is FromText {
  misfit = "must be LOW:HIGH in km, from -10000 to 10000, with at most 3 decimal places"

  fn read(text: Str) -> Span? {
    (before, after) = text.cut(':')
    low = try MapKm.of(try Km.read(before))
    high = try MapKm.of(try Km.read(try after))
    if low <= high { Span { low, high } } else { none }
  }
}

pub fn Span.axis(self, step: Step) -> Axis {
  claim steps_through(result, @low.units, @high.units, step)

  Axis.covering(@low.units, @high.units, step)
}

// Where the search starts by default: at the last whole kilometre that's 50 km or more before every
// school, or else at the map's edge.
spec fn is_default_low(low: Int, schools: [Metres]) -> Bool {
  low % 1000 == 0
    and (low == -10_000_000 or every school in schools { school - low >= 50_000 })
    and any school in schools { school - low < 51_000 }
}

spec fn is_default_high(high: Int, schools: [Metres]) -> Bool {
  high % 1000 == 0
    and (high == 10_000_000 or every school in schools { high - school >= 50_000 })
    and any school in schools { high - school < 51_000 }
}

pub spec fn is_asked_for(found: Axis, span: Span?, schools: [Metres], step: Int) -> Bool {
  if span is some(chosen) {
    return steps_through(found, chosen.low.units, chosen.high.units, step)
  }

  any low: Metres, high: Metres {
    is_default_low(low, schools)
      and is_default_high(high, schools)
      and steps_through(found, low, high, step)
  }
}

// With no span, the axis covers the schools and a border, out to whole kilometres or the map's
// edge.
pub fn axis(span: Span?, schools: [Metres], step: Step) -> Axis {
  require schools.size > 0
  claim is_asked_for(result, span, schools, step)

  if span is some(chosen) { return chosen.axis(step) }
  (some(least), some(most)) = (schools.min(), schools.max()) else panic("there are schools")
  low = max((least - border_metres).floor_div(1000) * 1000, -max_metres)
  high = min((most + border_metres).ceil_div(1000) * 1000, max_metres)
  Axis.covering(low, high, step)
}

// Kilometres a second, written as LOW:HIGH or as just one speed.
pub data SpeedSpan { low: Km, high: Km }

pub type SpeedChoice = SpeedSpan
  where 0.1 <= it.low <= 20 and 0.1 <= it.high <= 20, "must be from 0.1 to 20 km/s",
    it.low <= it.high, "HIGH can't be below LOW"

pub SpeedSpan is Shown {
  fn text(self) -> Text {
    if @low == @high { @low.text() } else { "{@low}:{@high}" }
  }
}

pub SpeedSpan is FromText {
  misfit = "has to be a number with at most 3 decimal places, or two as LOW:HIGH"

  fn read(text: Str) -> SpeedSpan? {
    (before, after) = text.cut(':')
    SpeedSpan { low: try Km.read(before), high: try Km.read(after else before) }
  }
}
