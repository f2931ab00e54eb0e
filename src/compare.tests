import ./draw
import ./helpers { course_of, on, spring_text, term_of }
import ./model { Model, date_of }
import ./model_report

// The same term without its holidays.
const previous_text = "term: 2027-01-11 to 2027-04-30\nmeets: Monday, Wednesday"

fn reordered(text: Text) -> List<Text> {
  course = course_of([text])
  (previous, new) = (term_of(course, previous_text), term_of(course, spring_text))
  order_changes(TermPair.of(course, previous, new))
}

// The working time that these marks get, from the first calendar to the second.
fn time_for(marks: Text, previous: Str = previous_text, new: Str = spring_text) -> WorkingTime {
  course = course_of([marks])
  working_time(TermPair.of(course, term_of(course, previous), term_of(course, new)))
}

test "a swap, a new tie and a broken tie are all changes of order" {
  expect reordered(`{{deadline a = meeting 3}} {{deadline b = Tuesday of week 2}}`)
    == ["a (Jan 20) is now after b (Jan 19), and was before it"]
  expect reordered(`{{deadline b = Wednesday of week 2}} {{deadline a = meeting 3}}`)
    == ["a (Jan 20) is now on the same day as b (Jan 20), and was before it"]
  expect reordered(
    `{{deadline a = Monday of week 2, earlier if closed}} {{deadline b = meeting 3}}`
  ) == ["a (Jan 15) is now before b (Jan 20), and was on the same day as it"]
  expect reordered(`{{deadline a = meeting 3}} {{deadline b = meeting 4}}`).is_empty()
}

test "work starts when assigned, or else at its anchor, the prior deadline or the term's start" {
  others = `{{kickoff = meeting 2}} {{deadline quiz = Friday of week 1}}`
  expect time_for(
    others + `{{deadline a = a week after kickoff, assigned Tuesday of week 1}}`
  ).shorter == ["a: 5 working days after Jan 12, down from 6"]
  expect time_for(others + `{{deadline a = a week after kickoff}}`).shorter
    == ["a: 4 working days after kickoff (Jan 13), down from 5"]
  expect time_for(others + `{{deadline a = Tuesday of week 2}}`).shorter
    == ["a: 1 working day after quiz (Jan 15), down from 2"]
  expect time_for(`{{deadline a = Tuesday of week 2}}`).shorter
    == ["a: 5 working days after Jan 11, down from 6"]
}

test "as much time or more isn't reported" {
  expect time_for(`{{deadline a = meeting 3}} {{deadline b = 40 working days after a}}`)
    == WorkingTime {}
}

test "a deadline that now comes before its work starts has no time at all" {
  expect time_for(`{{deadline a = Tuesday of week 2, assigned meeting 3}}`).shorter
    == ["a: 0 working days after Jan 20, down from 1"]
}

test "a deadline that the previous calendar can't date is named" {
  expect time_for(`{{deadline a = class before break}} {{deadline b = last class, assigned break}}`)
    == WorkingTime { not_compared: ["a", "b"] }
}

test "after a swap, the squeezed deadline is the one that now comes second" {
  expect time_for(`{{deadline a = meeting 3}} {{deadline b = Tuesday of week 2}}`).shorter
    == ["a: 1 working day after b (Jan 19), down from 5"]
}

test "each term's working days are counted from its own start, by its own weekend" {
  fall = "term: 2026-08-31 to 2026-12-11\nmeets: Tuesday\nweekend: Sunday"
  late_spring = "term: 2027-01-13 to 2027-04-30\nmeets: Tuesday"
  expect time_for(`{{deadline a = Thursday of week 2}}`, fall, late_spring).shorter
    == ["a: 6 working days after Jan 13, down from 9"]
}

test "a deadline that isn't compared starts another's work, in the new term alone" {
  expect time_for(`{{deadline a = day after break, later if closed}} {{deadline b = meeting 20}}`)
    == WorkingTime {
      shorter: ["b: 10 working days after a (Mar 15), down from 47"],
      not_compared: ["a"],
    }
}

test "a deadline that isn't compared doesn't count on the term's first day" {
  marks = `{{deadline a = orientation}} {{deadline b = Friday of week 2}}`
  expect time_for(marks, new: "{spring_text}\nperiod orientation: 2027-01-11").shorter
    == ["b: 8 working days after Jan 11, down from 9"]
}

test "before the term, a deadline that isn't compared counts if it follows one that is" {
  marks =
    `{{deadline a = 7 days before term}} {{deadline b = orientation}} {{deadline c = meeting 2}}`
  expect time_for(marks, new: "{previous_text}\nperiod orientation: 2027-01-07").shorter
    == ["c: 4 working days after b (Jan 7), down from 7"]
}

test "a deadline whose name the previous calendar has is compared with that date" {
  previous = "{previous_text}\nperiod exam: 2027-01-15"
  expect time_for(`{{deadline exam = meeting 2}}`, previous).shorter
    == ["exam: 2 working days after Jan 11, down from 4"]
}

test "every change of order and loss of time is the model's, across two calendars" (seed: u64) {
  (now, was) = draw.mended_terms(seed)
  course = course_of(now.handouts())
  (previous, new) = (term_of(course, was.semester.text()), term_of(course, now.semester.text()))
  terms = TermPair.of(course, previous, new)
  expect order_changes(terms) == model_report.order_changes(now, was)
  expect working_time(terms) == WorkingTime {
    shorter: model_report.less_time(now, was),
    not_compared: model_report.not_compared(now, was),
  }

  // The same calendar twice changes nothing.
  same = TermPair.of(course, new, new)
  expect order_changes(same).is_empty()
  expect working_time(same) == WorkingTime {}
}

const lessons =
  `{{lesson: a}}{{lesson: b}}{{lesson: c, optional}}{{lesson: guest = Monday of week 3}}`
    + `{{spare row}}{{end plan}}{{deadline x = 7 days after b}}{{deadline y = day after guest}}`
    + `{{deadline z = 4 days after guest, assigned c}}`

test "work starts at the flowing lesson that it's counted from" {
  expect time_for(lessons).shorter == [
    "x: 4 working days after b (Jan 13), down from 5",
    "z: 7 working days after c (Jan 20), down from 9",
  ]
}

test "if the lessons didn't fit last term, only the held ones had dates" {
  too_few = "term: 2027-01-11 to 2027-01-25\nmeets: Monday\nno class: 2027-01-18"
  off_day = "term: 2027-01-11 to 2027-04-30\nmeets: Tuesday, Thursday"
  expect time_for(lessons, each(too_few, off_day)) == WorkingTime { not_compared: ["x", "z"] }
}

test "a lesson that was dropped last term had no date" {
  expect time_for(lessons, "term: 2027-01-11 to 2027-01-25\nmeets: Monday").not_compared == ["z"]
}

test "meetings that were left over last term don't matter" {
  course = course_of([`{{lesson: a}}{{end plan}}`])
  expect term_of(course, previous_text).dates.get("a") == on("2027-01-11")
}

test "a flowing lesson whose name the previous calendar has keeps its turn, but has that date" {
  dates = term_of(course_of([lessons]), "{previous_text}\nperiod b: 2027-01-14").dates
  expect dates.get("b") == on("2027-01-14") and dates.get("x") == on("2027-01-21")
  expect dates.get("c") == on("2027-01-18")
}

const essay_after_visit = `{{visit = day after break}} {{deadline essay = 9 days after visit}} {{deadline quiz = meeting 2}}`

test "a set deadline's work still starts at the event in its phrase" {
  previous = "{previous_text}\nperiod break: 2027-03-12"
  expect time_for(essay_after_visit, previous, "{spring_text}\ndue essay: 2027-03-17").shorter
    == ["essay: 3 working days after visit (Mar 13), down from 6"]
}

test "if that event had no date, both terms count from the deadline before" {
  expect time_for(essay_after_visit, "{previous_text}\ndue essay: 2027-03-22")
    == WorkingTime { shorter: ["essay: 42 working days after quiz (Jan 13), down from 48"] }
}

test "a deadline that was set on a closed day, with no direction, had no date" {
  previous = "{previous_text}\nperiod break: 2027-03-12\ndue essay: 2027-03-20"
  expect time_for(essay_after_visit, previous) == WorkingTime { not_compared: ["essay"] }
}

test "the previous calendar's due line is passed over unless it names a deadline" {
  course = course_of([essay_after_visit])
  dates = term_of(course, "{spring_text}\ndue {each("visit", "old essay")}: 2027-01-20").dates
  expect dates == term_of(course, spring_text).dates
}

// The term, with this in place of any due line for the event.
fn term_with_line(course: Course, drawn: Model, id: Int, line: Str) -> Term {
  var semester = copy drawn.semester
  semester.due.retain((other, _) => other != id)
  term_of(course, "{semester.text()}\n{line}")
}

type Offset = Int where -20 <= it <= 20

test "no line for a deadline changes whether its work starts at its phrase's event" (
  seed: u64,
  old_offset: Offset,
  new_offset: Offset,
) {
  (now, was) = draw.mended_terms(seed)
  course = course_of(now.handouts())
  for event in now.events.filter(each => each.is_deadline) {
    (some(old_day), some(new_day)) =
      (was.day_by_phrase(event), now.day_by_phrase(event)) else continue
    name = "e{event.id}"
    old_date = "{name}: {date_of(old_day + old_offset)}"
    var starts = List<Phrase?>()
    for old_line in ["", "due {old_date}", "period {old_date}"] {
      for new_line in ["", "due {name}: {date_of(new_day + new_offset)}"] {
        previous = term_with_line(course, was, event.id, old_line)
        term = term_with_line(course, now, event.id, new_line)
        (some(before), some(after)) = (previous.dates.get(name), term.dates.get(name)) else continue
        shift = Shift { name, previous: before.last, new: after.last }
        starts.push(own_work_start(course, previous, term, shift))
      }
    }

    expect starts.all(start => start == starts[0])
  }
}

// The talk is on Friday, January 15.
fn talk_and_essay(phrase: Str) -> Text {
  `{{talk = Friday of week 1}} {{deadline essay = ` + phrase + `}}`
}

// Both calendars set the essay, and only the new has a holiday.
const previous_sets_essay = previous_text + "\ndue essay: 2027-01-20"
const spring_sets_essay = spring_text + "\ndue essay: 2027-01-19"

const from_term: List<Text> = ["essay: 5 working days after Jan 11, down from 7"]
const from_talk: List<Text> = ["essay: 1 working day after talk (Jan 15), down from 3"]

test "the phrase's old day is where its direction moves it, or else where it lands" {
  (phrase, expected) = each(
    ("day after talk, earlier if closed", from_term),
    ("day after talk, later if closed", from_talk),
    ("day after talk", from_talk),
    ("Sunday before talk", from_term),
  )
  expect time_for(talk_and_essay(phrase), previous_sets_essay, spring_sets_essay).shorter
    == expected
}

test "if the phrase gives no old day, the line's date decides" {
  marks = talk_and_essay(each("9 meetings before talk", "week of talk"))
  expect time_for(marks, previous_sets_essay, spring_sets_essay).shorter == from_talk

  previous = "{previous_text}\ndue essay: 2027-01-15"
  expect time_for(marks, previous, "{spring_text}\ndue essay: 2027-01-12").shorter
    == ["essay: 1 working day after Jan 11, down from 4"]
}

test "a deadline that was set before its phrase's event had no time to lose" {
  marks = talk_and_essay("3 days after talk")
  previous = "{previous_text}\ndue essay: 2027-01-14"
  expect time_for(marks, previous, "{spring_text}\ndue essay: 2027-01-12").shorter.is_empty()
}
