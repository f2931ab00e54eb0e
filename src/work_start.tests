import ./compare { WorkingTime, essay_after_visit, lessons, previous_text, time_for }
import ./draw
import ./helpers { course_of, spring_text, term_of }
import ./model { Model, date_of }

test "work starts when assigned, or else at its anchor, the prior deadline or the term's start" {
  others = `{{kickoff = meeting 2}} {{deadline quiz = Friday of week 1}}`
  expect time_for(
    others + `{{deadline a = a week after kickoff, assigned Tuesday of week 1}}`
  ).shorter == ["a: 5 working days after Jan 12, down from 6"]
  expect time_for(others + `{{deadline a = a week after kickoff}}`).shorter
    == ["a: 4 working days after kickoff (Jan 13), down from 5"]
  expect time_for(others + `{{deadline a = Tuesday of week 2}}`).shorter
    == ["a: 1 working day after quiz (Jan 15), down from 2"]
  expect time_for(`{{deadline a = Tuesday of week 2}}`).shorter
    == ["a: 5 working days after Jan 11, down from 6"]
}

test "after a swap, the squeezed deadline is the one that now comes second" {
  expect time_for(`{{deadline a = meeting 3}} {{deadline b = Tuesday of week 2}}`).shorter
    == ["a: 1 working day after b (Jan 19), down from 5"]
}

test "a deadline that isn't compared starts another's work, in the new term alone" {
  expect time_for(`{{deadline a = day after break, later if closed}} {{deadline b = meeting 20}}`)
    == WorkingTime {
      shorter: ["b: 10 working days after a (Mar 15), down from 47"],
      not_compared: ["a"],
    }
}

test "a deadline that isn't compared doesn't count on the term's first day" {
  marks = `{{deadline a = orientation}} {{deadline b = Friday of week 2}}`
  expect time_for(marks, new: "{spring_text}\nperiod orientation: 2027-01-11").shorter
    == ["b: 8 working days after Jan 11, down from 9"]
}

test "before the term, a deadline that isn't compared counts if it follows one that is" {
  marks =
    `{{deadline a = 7 days before term}} {{deadline b = orientation}} {{deadline c = meeting 2}}`
  expect time_for(marks, new: "{previous_text}\nperiod orientation: 2027-01-07").shorter
    == ["c: 4 working days after b (Jan 7), down from 7"]
}

test "work starts at the flowing lesson that it's counted from" {
  expect time_for(lessons).shorter == [
    "x: 4 working days after b (Jan 13), down from 5",
    "z: 7 working days after c (Jan 20), down from 9",
  ]
}

test "a set deadline's work still starts at the event in its phrase" {
  previous = "{previous_text}\nperiod break: 2027-03-12"
  expect time_for(essay_after_visit, previous, "{spring_text}\ndue essay: 2027-03-17").shorter
    == ["essay: 3 working days after visit (Mar 13), down from 6"]
}

test "if that event had no date, both terms count from the deadline before" {
  expect time_for(essay_after_visit, "{previous_text}\ndue essay: 2027-03-22")
    == WorkingTime { shorter: ["essay: 42 working days after quiz (Jan 13), down from 48"] }
}

// The term, with this in place of any due line for the event.
fn term_with_line(course: Course, drawn: Model, id: Int, line: Str) -> Term {
  var semester = copy drawn.semester
  semester.due.retain((other, _) => other != id)
  term_of(course, "{semester.text()}\n{line}")
}

type Offset = Int where -20 <= it <= 20

test "no line for a deadline changes whether its work starts at its phrase's event" (
  seed: u64,
  old_offset: Offset,
  new_offset: Offset,
) {
  (now, was) = draw.mended_terms(seed)
  course = course_of(now.handouts())
  for event in now.events.filter(each => each.is_deadline) {
    (some(old_day), some(new_day)) =
      (was.day_by_phrase(event), now.day_by_phrase(event)) else continue
    name = "e{event.id}"
    old_date = "{name}: {date_of(old_day + old_offset)}"
    var starts = List<Text?>()
    for old_line in ["", "due {old_date}", "period {old_date}"] {
      for new_line in ["", "due {name}: {date_of(new_day + new_offset)}"] {
        previous = term_with_line(course, was, event.id, old_line)
        new = term_with_line(course, now, event.id, new_line)
        (some(previous_date), some(new_date)) =
          (previous.dates.get(name), new.dates.get(name)) else continue
        shift = Shift { name, previous: previous_date.last, new: new_date.last }
        starts.push(at_phrase_event(course, previous, new, shift)?.name)
      }
    }

    expect starts.all(start => start == starts[0])
  }
}

// The talk is on Friday, January 15.
fn talk_and_essay(phrase: Str) -> Text {
  `{{talk = Friday of week 1}} {{deadline essay = ` + phrase + `}}`
}

// Both calendars set the essay, and only the new has a holiday.
const previous_sets_essay = previous_text + "\ndue essay: 2027-01-20"
const spring_sets_essay = spring_text + "\ndue essay: 2027-01-19"

const from_term: List<Text> = ["essay: 5 working days after Jan 11, down from 7"]
const from_talk: List<Text> = ["essay: 1 working day after talk (Jan 15), down from 3"]

test "the phrase's old day is where its direction moves it, or else where it lands" {
  (phrase, expected) = each(
    ("day after talk, earlier if closed", from_term),
    ("day after talk, later if closed", from_talk),
    ("day after talk", from_talk),
    ("Sunday before talk", from_term),
  )
  expect time_for(talk_and_essay(phrase), previous_sets_essay, spring_sets_essay).shorter
    == expected
}

test "if the phrase gives no old day, the line's date decides" {
  marks = talk_and_essay(each("9 meetings before talk", "week of talk"))
  expect time_for(marks, previous_sets_essay, spring_sets_essay).shorter == from_talk

  previous = "{previous_text}\ndue essay: 2027-01-15"
  expect time_for(marks, previous, "{spring_text}\ndue essay: 2027-01-12").shorter
    == ["essay: 1 working day after Jan 11, down from 4"]
}

test "a deadline that was set before its phrase's event had no time to lose" {
  marks = talk_and_essay("3 days after talk")
  previous = "{previous_text}\ndue essay: 2027-01-14"
  expect time_for(marks, previous, "{spring_text}\ndue essay: 2027-01-12").shorter.is_empty()
}
