import ./draw
import ./helpers { course_of, on, spring_text, term_of }
import ./model_report

// The same term without its holidays.
pub const previous_text = "term: 2027-01-11 to 2027-04-30\nmeets: Monday, Wednesday"

fn reordered(text: Text) -> List<Text> {
  course = course_of([text])
  (previous, new) = (term_of(course, previous_text), term_of(course, spring_text))
  order_changes(TermPair.of(course, previous, new))
}

// The working time that these marks get, from the first calendar to the second.
pub fn time_for(marks: Text, previous: Str = previous_text, new: Str = spring_text) -> WorkingTime {
  course = course_of([marks])
  working_time(TermPair.of(course, term_of(course, previous), term_of(course, new)))
}

test "a swap, a new tie and a broken tie are all changes of order" {
  expect reordered(`{{deadline a = meeting 3}} {{deadline b = Tuesday of week 2}}`)
    == ["a (Jan 20) is now after b (Jan 19), and was before it"]
  expect reordered(`{{deadline b = Wednesday of week 2}} {{deadline a = meeting 3}}`)
    == ["a (Jan 20) is now on the same day as b (Jan 20), and was before it"]
  expect reordered(
    `{{deadline a = Monday of week 2, earlier if closed}} {{deadline b = meeting 3}}`
  ) == ["a (Jan 15) is now before b (Jan 20), and was on the same day as it"]
  expect reordered(`{{deadline a = meeting 3}} {{deadline b = meeting 4}}`).is_empty()
}

test "as much time or more isn't reported" {
  expect time_for(`{{deadline a = meeting 3}} {{deadline b = 40 working days after a}}`)
    == WorkingTime {}
}

test "a deadline that now comes before its work starts has no time at all" {
  expect time_for(`{{deadline a = Tuesday of week 2, assigned meeting 3}}`).shorter
    == ["a: 0 working days after Jan 20, down from 1"]
}

test "a deadline that the previous calendar can't date is named" {
  expect time_for(`{{deadline a = class before break}} {{deadline b = last class, assigned break}}`)
    == WorkingTime { not_compared: ["a", "b"] }
}

test "each term's working days are counted from its own start, by its own weekend" {
  fall = "term: 2026-08-31 to 2026-12-11\nmeets: Tuesday\nweekend: Sunday"
  late_spring = "term: 2027-01-13 to 2027-04-30\nmeets: Tuesday"
  expect time_for(`{{deadline a = Thursday of week 2}}`, fall, late_spring).shorter
    == ["a: 6 working days after Jan 13, down from 9"]
}

test "a deadline whose name the previous calendar has is compared with that date" {
  previous = "{previous_text}\nperiod exam: 2027-01-15"
  expect time_for(`{{deadline exam = meeting 2}}`, previous).shorter
    == ["exam: 2 working days after Jan 11, down from 4"]
}

test "every change of order and loss of time is the model's, across two calendars" (seed: u64) {
  (now, was) = draw.mended_terms(seed)
  course = course_of(now.handouts())
  (previous, new) = (term_of(course, was.semester.text()), term_of(course, now.semester.text()))
  terms = TermPair.of(course, previous, new)
  expect order_changes(terms) == model_report.order_changes(now, was)
  expect working_time(terms) == WorkingTime {
    shorter: model_report.less_time(now, was),
    not_compared: model_report.not_compared(now, was),
  }

  // The same calendar twice changes nothing.
  same = TermPair.of(course, new, new)
  expect order_changes(same).is_empty()
  expect working_time(same) == WorkingTime {}
}

pub const lessons =
  `{{lesson: a}}{{lesson: b}}{{lesson: c, optional}}{{lesson: guest = Monday of week 3}}`
    + `{{spare row}}{{end plan}}{{deadline x = 7 days after b}}{{deadline y = day after guest}}`
    + `{{deadline z = 4 days after guest, assigned c}}`

test "if the lessons didn't fit last term, only the held ones had dates" {
  too_few = "term: 2027-01-11 to 2027-01-25\nmeets: Monday\nno class: 2027-01-18"
  off_day = "term: 2027-01-11 to 2027-04-30\nmeets: Tuesday, Thursday"
  expect time_for(lessons, each(too_few, off_day)) == WorkingTime { not_compared: ["x", "z"] }
}

test "a lesson that was dropped last term had no date" {
  expect time_for(lessons, "term: 2027-01-11 to 2027-01-25\nmeets: Monday").not_compared == ["z"]
}

test "meetings that were left over last term don't matter" {
  course = course_of([`{{lesson: a}}{{end plan}}`])
  expect term_of(course, previous_text).dates.get("a") == on("2027-01-11")
}

test "a flowing lesson whose name the previous calendar has keeps its turn, but has that date" {
  dates = term_of(course_of([lessons]), "{previous_text}\nperiod b: 2027-01-14").dates
  expect dates.get("b") == on("2027-01-14") and dates.get("x") == on("2027-01-21")
  expect dates.get("c") == on("2027-01-18")
}

pub const essay_after_visit = `{{visit = day after break}} {{deadline essay = 9 days after visit}} {{deadline quiz = meeting 2}}`

test "a deadline that was set on a closed day, with no direction, had no date" {
  previous = "{previous_text}\nperiod break: 2027-03-12\ndue essay: 2027-03-20"
  expect time_for(essay_after_visit, previous) == WorkingTime { not_compared: ["essay"] }
}

test "the previous calendar's due line is passed over unless it names a deadline" {
  course = course_of([essay_after_visit])
  dates = term_of(course, "{spring_text}\ndue {each("visit", "old essay")}: 2027-01-20").dates
  expect dates == term_of(course, spring_text).dates
}
