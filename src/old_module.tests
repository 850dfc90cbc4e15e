// These tests call the real C code.
import ./ground { max_metres }
import ./made_up
import ./model

fn from_origin(east: ground.Metres, north: ground.Metres, depth: ground.Metres) -> Ray {
  Ray { from: Point { east: 0, north: 0, depth: 0 }, to: Point { east, north, depth } }
}

fn times_of(rays: [Ray], speed: Speed) -> List<TravelTime> {
  rays.map(ray => OldModule.travel_times([ray.from], [ray.to], speed)[0][0])
}

test "a travel time is distance over speed, rounded down" {
  rays = [from_origin(0, 0, 0), from_origin(3000, -4000, 0), from_origin(2000, 3000, 6000)]
  expect times_of(rays, 5000) == [0, 1000, 1400]
  expect times_of(rays, 6000) == [0, 833, 1166]
  expect OldModule.travel_times([], [], 6000) == []
}

test "each source has a row of times" (sources: List<Point>, places: List<Point>, speed: Speed) {
  expect OldModule.travel_times(sources, places, speed)
    == sources.map(from => places.map(to => TravelTime(model.travel_ms(from, to, speed))))
}

test "the slowest wave crosses the whole map" {
  ray = Ray {
    from: Point { east: -max_metres, north: -max_metres, depth: -max_metres },
    to: Point { east: max_metres, north: max_metres, depth: max_metres },
  }

  expect times_of([ray], 100) == [346_410_161]
}

// 18,000,000² + 6,000² is one less than 18,000,001², which a double can hardly tell apart.
test "a distance just short of a whole millisecond is rounded down" {
  ray = Ray {
    from: Point { east: -9_000_000, north: 0, depth: 0 },
    to: Point { east: 9_000_000, north: 6000, depth: 0 },
  }

  expect times_of([ray], 1000) == [18_000_000]
}

test "the check accepts the predicted time and neither of its neighbours" (ray: Ray, speed: Speed) {
  ms = times_of([ray], speed)[0]
  expect ms == model.travel_ms(ray.from, ray.to, speed)
  expect is_travel_time(ms, ray, speed)
  expect not is_travel_time(ms + 1, ray, speed)
  expect ms == 0 or not is_travel_time(ms - 1, ray, speed)
}

test "the old search finds a point with the model's least score" (seed: u64) {
  for (tremor, grid) in made_up.worlds(seed) {
    found = OldModule.search(tremor.stations, tremor.speeds.first, grid)
    expect grid.has(found.point) and found.score == model.score(tremor, found.point)
    expect model.points(grid).all(point => found.score <= model.score(tremor, point))
  }
}
