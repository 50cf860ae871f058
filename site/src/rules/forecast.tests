const first = Burst { start: 10, end: 20, class: :common }
const second = Burst { start: 21, end: 22, class: :extreme }
const storm = Forecast { bursts: [first, second] }

test "a burst covers its first tick and not its end" {
  expect storm.burst_at(each(-1, 9, 20, 22)) is none
  expect storm.burst_at(each(10, 19)) == first
  expect storm.burst_at(21) == second
}

test "the outlook names each burst in turn, even across a lull of one tick" {
  expect storm.outlook(9) == :coming(first)
  expect storm.outlook(10) == :raging(first)
  expect storm.outlook(20) == :coming(second)
  expect storm.outlook(21) == :raging(second)
  expect storm.outlook(each(22, Int.max_value())) == :clear
}

test "a forecast with no bursts is clear" { expect Forecast { bursts: [] }.outlook(0) == :clear }
