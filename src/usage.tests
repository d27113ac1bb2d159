test "each week counts for less than the one after it" {
  expect faded([], 50) == 0
  expect faded([80], 50) == 40 * billion
  expect faded([0, 0, 80], 50) == 10 * billion
  expect faded([100, 100], 20) == (20 + 16) * billion
  expect faded([7, 900], 100) == 7 * billion
}

test "steady usage averages to itself, and ancient usage to nothing" {
  fade = FadePercent(each(1, 20, 50, 100))
  steady = faded(List.filled(3000, Hours(1000)), fade)
  expect 999 * billion < steady <= 1000 * billion
  expect faded(List.filled(3000, Hours(0)) + [Hours(1_000_000_000_000)], fade) == 0
}

test "spreading usage over two users hides none of it" (
  weeks: List<(u32, u32)>,
  fade: FadePercent,
) {
  apart =
    faded(weeks.map(week => Hours(week.0)), fade) + faded(weeks.map(week => Hours(week.1)), fade)
  expect apart == faded(weeks.map(week => Hours(Int(week.0) + week.1)), fade)
}

test "a weight falls as usage grows beside the entitlement" {
  expect weight(8, 100, 0) == 8 * billion
  expect weight(8, 100, 100) == 4 * billion
  expect weight(8, 100, 300) == 2 * billion
}

test "usage never brings a weight to zero, even with no entitlement" {
  most = i128(1_000_000_000_000) * billion
  expect weight(1, 1, most) == 1
  expect weight(3, 0, 5) == 1
  expect weight(3, 0, 0) == 3 * billion
  expect weight(1_000_000, most, most) == 500_000 * billion
}

test "no shares give no weight" { expect weight(0, 0, 0) == 0 and weight(0, 0, 5) == 0 }
