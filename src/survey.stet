// What the schools saw of one tremor.
import ./ground { Point, Speeds }

// There are four unknowns: east, north, depth and the time when the quake began. A range of speeds
// adds a fifth.
pub fn places_needed(speeds: Speeds) -> Int {
  if speeds.is_range() { 5 } else { 4 }
}

// Milliseconds after the first arrival. No tremor takes a day to get from one school to another.
pub const max_arrival_ms = 86_400_000

pub type Arrival = Int where 0 <= it <= max_arrival_ms

pub data Station { place: Point, arrival: Arrival }

// Only a Survey can be searched, so nothing is located from too few stations.
pub type Survey { pub readonly stations: List<Station>, pub readonly speeds: Speeds }
  claim @stations.size >= 4 and place_count(@stations) >= least_places(@speeds)

pub spec fn least_places(speeds: Speeds) -> Int {
  if speeds.first == speeds.last { 4 } else { 5 }
}

pub spec fn place_count(stations: [Station]) -> Int {
  SpecSet.of(stations.map(station => station.place)).size()
}

pub data TooFewStations { places: Int, needed: Int }

pub TooFewStations is Shown {
  fn text(self) -> Text {
    "too few stations: {@places} of the {@needed} different places needed"
  }
}

// Stations in the same place count once, since they can't tell two locations apart.
pub fn Survey.new(take stations: List<Station>, speeds: Speeds) -> Survey {
  claim fails == (place_count(old stations) < least_places(speeds))
  claim if succeeds { result.stations == old stations and result.speeds == speeds }

  places = count_places(stations)
  needed = places_needed(speeds)
  if places < needed { fail TooFewStations { places, needed } }
  Survey { stations, speeds }
}

// The arrivals only just settle the unknowns, so none is left over to check a fit with.
pub fn Survey.has_fewest_places(self) -> Bool {
  claim result == (place_count(@stations) == least_places(@speeds))

  count_places(@stations) == places_needed(@speeds)
}

fn count_places(stations: [Station]) -> Int {
  claim result == place_count(stations)

  Set.of(stations.map(station => station.place)).size
}
