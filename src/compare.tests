import ./helpers { course_of, spring_text, term_of }

// The same term without its holidays.
const previous_text = "term: 2027-01-11 to 2027-04-30\nmeets: Monday, Wednesday"

fn reordered(text: Text) -> List<Text> {
  course = course_of([text])
  order_changes(course, term_of(course, previous_text), term_of(course, spring_text))
}

fn time_for(text: Text) -> WorkingTime {
  course = course_of([text])
  working_time(course, term_of(course, previous_text), term_of(course, spring_text))
}

test "a swap, a new tie and a broken tie are all changes of order" {
  expect reordered(`{{deadline a = meeting 3}} {{deadline b = Tuesday of week 2}}`)
    == ["a (Jan 20) is now after b (Jan 19), and was before it"]
  expect reordered(`{{deadline b = Wednesday of week 2}} {{deadline a = meeting 3}}`)
    == ["a (Jan 20) is now on the same day as b (Jan 20), and was before it"]
  expect reordered(
    `{{deadline a = Monday of week 2, earlier if closed}} {{deadline b = meeting 3}}`
  ) == ["a (Jan 15) is now before b (Jan 20), and was on the same day as it"]
  expect reordered(`{{deadline a = meeting 3}} {{deadline b = meeting 4}}`).is_empty()
}

test "work starts when assigned, or else at its anchor, the prior deadline or the term's start" {
  others = `{{kickoff = meeting 2}} {{deadline quiz = Friday of week 1}}`
  expect time_for(
    others + `{{deadline a = a week after kickoff, assigned Tuesday of week 1}}`
  ).shorter == ["a: 5 working days after Jan 12, down from 6"]
  expect time_for(others + `{{deadline a = a week after kickoff}}`).shorter
    == ["a: 4 working days after kickoff (Jan 13), down from 5"]
  expect time_for(others + `{{deadline a = Tuesday of week 2}}`).shorter
    == ["a: 1 working day after quiz (Jan 15), down from 2"]
  expect time_for(`{{deadline a = Tuesday of week 2}}`).shorter
    == ["a: 5 working days after Jan 11, down from 6"]
}

test "as much time or more isn't reported" {
  expect time_for(`{{deadline a = meeting 3}} {{deadline b = 40 working days after a}}`)
    == WorkingTime {}
}

test "a deadline that now comes before its work starts has no time at all" {
  expect time_for(`{{deadline a = Tuesday of week 2, assigned meeting 3}}`).shorter
    == ["a: 0 working days after Jan 20, down from 1"]
}

test "a deadline that the previous calendar can't date is named" {
  expect time_for(`{{deadline a = class before break}} {{deadline b = last class, assigned break}}`)
    == WorkingTime { not_compared: ["a", "b"] }
}

test "after a swap, the squeezed deadline is the one that now comes second" {
  expect time_for(`{{deadline a = meeting 3}} {{deadline b = Tuesday of week 2}}`).shorter
    == ["a: 1 working day after b (Jan 19), down from 5"]
}
