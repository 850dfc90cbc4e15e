test "a span is two numbers in order" {
  expect Span.read("-1.5:20") == Span { low: -1.5, high: 20 }
  expect Span.read("3:3") == Span { low: 3, high: 3 }
  expect Span.read(each("", "3", "3:", ":3", "4:3", "1:2:3", "0:10001", "0:0.0001")) is none
}

test "a span reads back as it's shown" (span: Span) { expect Span.read("{span}") == span }

test "a chosen span is used whatever the schools" {
  expect axis(Span { low: -1, high: 1.2 }, [90_000], 500) == Axis.covering(-1000, 1000, 500)
}

test "otherwise the axis goes 50 km past the schools, but not off the map" {
  expect axis(none, [20_100, -300, 7000], 500) == Axis.covering(-51_000, 71_000, 500)
  expect axis(none, [-9_999_000, max_metres], 500) == Axis.covering(-max_metres, max_metres, 500)
}
