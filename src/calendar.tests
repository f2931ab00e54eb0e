import ./helpers { day, on, span, spring }

fn first_meetings(calendar: Calendar) -> List<Day?> {
  [1, 2, 3].map(n => calendar.nth(n, :meeting, calendar.term))
}

test "meetings skip holidays, and run out" {
  expect first_meetings(spring()) == [day("2027-01-11"), day("2027-01-13"), day("2027-01-20")]
  expect spring().nth(29, :meeting, spring().term) == day("2027-04-28")
  expect spring().nth(30, :meeting, spring().term) is none
  expect spring().nth_last(29, :meeting, spring().term) == day("2027-01-11")
}

test "a canceled class leaves its day open, and a make-up class opens a Saturday" {
  changed = Calendar {
    ..spring(),
    canceled_classes: [on("2027-01-13")],
    extra_classes: [on("2027-01-16")],
  }

  expect first_meetings(changed) == [day("2027-01-11"), day("2027-01-16"), day("2027-01-20")]
  expect changed.is_open(day("2027-01-13")) and changed.is_open(day("2027-01-16"))
  expect not changed.is_open(day("2027-01-17"))
}

test "days outside the term are for working, but not for teaching" {
  expect spring().is_a(:working_day, day("2027-05-03"))
  expect not spring().is_a(:teaching_day, day("2027-05-03"))
}

test "a week without teaching has no number" {
  expect spring().nth_week(8, spring().term) == span("2027-03-01", "2027-03-07")
  expect spring().nth_week(9, spring().term) == span("2027-03-15", "2027-03-21")
  expect spring().nth_week(15, spring().term) == span("2027-04-26", "2027-05-02")
  expect spring().nth_week(16, spring().term) is none
}

test "a week starts when the weekend ends" {
  expect Calendar { ..spring(), weekend: [:friday, :saturday] }.week_of(day("2027-01-13"))
    == span("2027-01-10", "2027-01-16")
  expect Calendar { ..spring(), weekend: [] }.week_of(day("2027-01-17"))
    == span("2027-01-11", "2027-01-17")
  expect spring().week_of(days.last_day) is none
}
