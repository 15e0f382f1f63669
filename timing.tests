test "an attempt needs both a beginning and an end to have a time" {
  expect between(-2s, -1.5s) == 500_000
  expect between(none, 1s) is none and between(1s, none) is none
}

test "an attempt takes from 0 to the limit, whatever the clock says" {
  latest = Duration.from_seconds(Int.max_value())
  expect between(5s, 3s) == 0 and between(latest, -latest) == 0
  expect between(1us, 1_000_000_000s) == 999_999_999_999_999
  expect between(-1us, 1_000_000_000s) == 1_000_000_000_000_000
  expect between(-latest, latest) == 1_000_000_000_000_000
}

test "no time differs from 0, and a sum stops at the limit" {
  expect plus(none, none) is none and plus(none, 0) == 0 and plus(7, none) == 7 and plus(1, 2) == 3
  expect plus(600_000_000_000_000, 600_000_000_000_000) == 1_000_000_000_000_000
}

test "a time is written in plain digits with six decimals" {
  expect in_seconds(0) == "0.000000" and in_seconds(1) == "0.000001"
  expect in_seconds(1_234_250_000) == "1234.250000"
  expect in_seconds(999_999_999_999_999) == "999999999.999999"
}
