import ./readings { with_row }

test "rows at one place can be 10 seconds apart, counted in whole milliseconds, and no more" {
  fourth = "Dale,1,3,2027-01-06T00:00:00Z"
  near = each("2027-01-05T23:59:50.250Z", "2027-01-06T01:00:10.250999+01:00")
  expect with_row("{fourth}\nAnnex,0,0,{near}").schools.size == 5
  expect with_row("{fourth}\nAnnex,-0,0.000,2027-01-05T23:59:50.249Z") fails TwoTremors {
    first: "Annex",
    later: "Ash",
  }

  late = each("2027-01-06T00:00:10.251Z", "2027-01-08T00:00:00Z")
  expect with_row("Annex,0,0,{late}") fails TwoTremors { first: "Ash", later: "Annex" }
}

test "a school's name doesn't make a place, and nor does being a metre away" {
  place = each("0.001,0", "0,0.001")
  expect with_row("Ash,{place},2027-01-06T00:10:00Z").schools.size == 4
}

test "arrivals can be a day apart, and no more" {
  expect with_row("Dale,1,3,2027-01-06T23:59:59.900Z").tremor.stations[3].arrival == 86_400_000
  expect with_row("Dale,1,3,2027-01-06T23:59:59.901Z") fails OverADayApart {
    first: "Birch, Upper",
    later: "Dale",
  }

  expect with_row("Dale,1,3,9999-12-31T23:59:59Z") fails OverADayApart {
    first: "Birch, Upper",
    later: "Dale",
  }

  expect with_row("Dale,1,3,0001-01-01T00:00:00Z") fails OverADayApart {
    first: "Dale",
    later: "Ash",
  }
}
