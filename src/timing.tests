import ./helpers { day, on, spring, spring_break }

fn due(landed: Span, if_closed: Direction?) -> Outcome {
  Timing { phrase: Phrase.of_name("x"), if_closed, is_deadline: true }.settle(spring(), landed)
}

test "a deadline in the break crosses the weekend, in its own direction" {
  expect due(on("2027-03-08"), :later) == :dated(on("2027-03-15"))
  expect due(on("2027-03-12"), :earlier) == :dated(on("2027-03-05"))
  expect due(on("2027-03-10"), :stay) == :dated(on("2027-03-10"))
}

test "no direction is guessed" {
  expect due(on("2027-03-10"), none) == :closed(day("2027-03-10"))
  expect due(on("2027-03-05"), none) == :dated(on("2027-03-05"))
}

expect due(spring_break(), :later) == :several_days(spring_break())

test "a campus that never opens has no day to move to" {
  shut = Calendar { ..spring(), weekend: days.Weekday.all.map(weekday => weekday) }
  expect move_if_closed(shut, days.last_day - 9, :later) is none
  expect move_if_closed(shut, days.first_day + 9, :earlier) is none
}
