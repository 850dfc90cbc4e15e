// Puts a location into words.
import time
import unicode
import ./fit { Fit }
import ./ground { Axis, Grid, Point, square_distance }
import ./readings { Km, Readings }
import ./search { Location }

const doubt = """
  DOUBTFUL: the best fit is on the boundary of the grid, so the quake may lie outside it.
  """

pub fn text(read: Readings, grid: Grid, found: Location) -> Text {
  claim if found.is_doubtful { result.contains(doubt) }

  var out = summary(read, grid, found.best)
  if found.is_doubtful { out.add("\n{doubt}\n") }
  out.add("\n{rival_line(found)}\n\n")
  out.add(errors_table(read.schools, found.best))
  out
}

fn summary(read: Readings, grid: Grid, best: Fit) -> Text {
  """
    Location  {on_map(best.point)}
    Depth     {km(best.point.depth)} km
    Began     {time.format(read.first_arrival + Duration.from_ms(best.start))}
    Score     {best.score} ms of timing error in all
    Grid      east {span(grid.east)}, north {span(grid.north)}, depth {span(grid.depth)}, every {km(grid.east.step)} km

    """
}

fn rival_line(found: Location) -> Text {
  rival = found.rival else return "No distant point of the grid fits almost as well."
  away = km(square_distance(rival.point, found.best.point).isqrt())
  """
    A location {away} km away fits almost as well, with a score of {rival.score} ms:
    {on_map(rival.point)}, depth {km(rival.point.depth)} km
    """
}

fn errors_table(schools: [Text], best: Fit) -> Text {
  var rows: List<List<Text>> = [["School", "Timing error"]]
  for i, error in best.errors {
    rows.push([schools[i], "{if error > 0 { "+" } else { "" }}{error} ms"])
  }

  unicode.format_table(rows, [:left, :right])
}

fn on_map(point: Point) -> Text { "east {km(point.east)} km, north {km(point.north)} km" }

fn span(axis: Axis) -> Text { "{km(axis.first)} to {km(axis.last)} km" }

fn km(metres: Int) -> Text { Km.units(metres).text().without_trailing_zeros() }
