// Refuses rows whose arrivals are too far apart to be one tremor's.
import ./csv_rows { Row }
import ./ground { Point }
import ./survey { Arrival }

const max_seconds_at_a_place = 10

// These schools are in the same place, so one tremor would have reached them together.
pub data TwoTremors { first: Text, later: Text }

pub TwoTremors is Shown {
  fn text(self) -> Text {
    "the arrival at {@later} is more than {max_seconds_at_a_place} seconds after the one at {@first}, "
      + "in the same place, so the file may hold two tremors or a wrong clock"
  }
}

spec fn are_two_tremors(early: Row, late: Row) -> Bool {
  early.place() == late.place() and late.arrival.ms() - early.arrival.ms() > 10_000
}

pub spec fn has_two_tremors(rows: [Row]) -> Bool {
  any early in rows {
    any late in rows { are_two_tremors(early, late) }
  }
}

pub fn check_one_tremor(rows: [Row]) {
  claim fails == has_two_tremors(rows)
  claim if fails TwoTremors(named) {
    any early in rows {
      any late in rows {
        are_two_tremors(early, late) and named.first == early.school and named.later == late.school
      }
    }
  }

  // Which row is the earliest at each place.
  var earliest = Map<Point, Size>()
  for at, row in rows {
    invariant every place, i in earliest { i < at and place == rows[i].place() }
    invariant every i in 0..at {
      earliest.get(rows[i].place()) is some(first)
        and rows[first].arrival.ms() <= rows[i].arrival.ms()
    }

    edit first = earliest.get_or_insert(row.point(), at)
    if row.arrival.ms() < rows[first].arrival.ms() { first = at }
  }

  for row in rows {
    at = earliest.get(row.point()) else panic("every place was added")
    if row.arrival.ms() - rows[at].arrival.ms() > max_seconds_at_a_place * 1000 {
      fail TwoTremors { first: rows[at].school, later: row.school }
    }
  }
}

// Either school may have the wrong date.
pub data OverADayApart { first: Text, later: Text }

pub OverADayApart is Shown {
  fn text(self) -> Text {
    "the arrival at {@later} is more than a day after the one at {@first}"
  }
}

pub spec fn are_within_a_day(rows: [Row]) -> Bool {
  every early in rows {
    every late in rows {
      late.arrival.ms() - early.arrival.ms() <= 24 * 60 * 60 * 1000
    }
  }
}

// How long after the first row's arrival this row's came, if that's within a day.
pub fn since(first: Row, row: Row) -> Arrival {
  proved require first.arrival.ms() <= row.arrival.ms()

  Arrival.of(row.arrival.ms() - first.arrival.ms())
    else fail OverADayApart { first: first.school, later: row.school }
}
