import ./draw
import ./helpers { course_of, spring_text, term_of }
import ./model_report

// The lines of the first two kinds.
fn closed_or_outside(course: Course, term: Term) -> List<Text> {
  marks = course.marks_in_use(term.placement.dropped)
  (closed_days(marks, term) + deadlines_outside_term(course, term)).map(each => "{each}")
}

test "what's worth a look in 200 generated courses is the model's, and of every kind" {
  var all = List<Text>()
  for seed in 0..200 {
    (now, _) = draw.mended_terms(u64(seed))
    course = course_of(now.handouts())
    term = term_of(course, now.semester.text())
    slips = model_report.calendar_slips(now.semester, "cal") + model_report.mark_slips(now, "2")
    expect lines(course, term) == closed_or_outside(course, term) + slips
    all += slips
  }

  for kind in ["far from the term", "no class", "is outside the term", "before it's assigned"] {
    expect all.count(line => line.ends_with(kind)) >= 10
  }
}

test "a wrong year on any kind of line is pointed out as the model does" {
  var all = List<Text>()
  course = course_of([])
  for seed in 0..400 {
    semester = draw.mistyped_semester(u64(seed))
    slips = model_report.calendar_slips(semester, "cal")
    expect lines(course, term_of(course, semester.text())) == slips

    // Each is kept with the first word of the line that it's about.
    for at, line in semester.text().lines() {
      about = slips.filter(slip => slip.starts_with("cal:{at + 1}:"))
      all += about.map(slip => "{line.cut(':').0.cut(' ').0} {slip}")
    }
  }

  for label in ["term", "closed", "period", "no", "extra"] {
    expect all.count(slip => slip.starts_with(label) and slip.ends_with("than a year")) >= 5
  }

  expect all.count(slip => slip.ends_with("this period is far from the term")) >= 5
}

test "however a day of a range is named, it's pointed out as the model does" (seed: u64) {
  now = draw.counted_days(seed)
  course = course_of(now.handouts())
  expect closed_or_outside(course, term_of(course, now.semester.text()))
    == model_report.closed_days(now, "2")
}

test "points out dates that are closed or late by chance, and not by choice" {
  course = course_of([
    `{{a week after meeting 1}} {{Monday of week 2}} {{3 days after meeting 2}}`,
    `{{Saturday of week 1}} {{start of break}} {{Monday of week 2, stay if closed}}`,
    `{{deadline exam = end of finals}} {{deadline essay = a week after exam}}`,
  ])
  expect closed_or_outside(course, term_of(course, spring_text)) == [
    "1:1: Monday, January 18 is a closed day",
    "1:1: Monday, January 18 is a closed day",
    "1:1: Saturday, January 16 is a closed day",
    "3:1: essay is due Friday, May 14, outside the term",
  ]
}

test "the days between the term and finals aren't outside it" {
  course = course_of([`{{deadline essay = day before finals, stay if closed}}`])
  expect closed_or_outside(course, term_of(course, spring_text)).is_empty()
}

// This term starts and ends on a Wednesday, and the days just outside it are closed.
const midweek_text = """
  term: 2027-01-13 to 2027-04-21
  meets: Wednesday
  closed: 2027-01-12
  closed: 2027-04-22
  """

fn looks_in(texts: [Text]) -> List<Text> {
  course = course_of(texts)
  lines(course, term_of(course, midweek_text))
}

test "a weekday of a week is outside the term, or not, where it ends up" {
  expect looks_in([
    `{{Tuesday of week 1, later if closed}} {{Thursday of the last week, earlier if closed}}`,
    `{{Tuesday of the first week of the term, earlier if closed, hidden}}`,
    `{{Thursday of week 15, stay if closed}} {{last Monday of week 1}}`,
  ])
    == [
      "2:1: Monday, January 11 is outside the term",
      "3:1: Thursday, April 22 is outside the term",
      "3:1: Monday, January 11 is outside the term",
    ]
}

test "other dates can be outside the term without a word, but not a deadline" {
  expect looks_in([
    `{{week 1}} {{start of week 1}} {{Monday of week 1 to Friday of week 1}}`,
    `{{Monday before week 1}} {{a week after Friday of the last week}}`,
    `{{talk = meeting 1}} {{Monday of the week of the talk}}`,
    `{{deadline quiz = Monday of week 1}}`,
  ]) == ["4:1: quiz is due Monday, January 11, outside the term"]
}

test "a deadline is before it's assigned, or not, where it ends up" {
  expect looks_in([
    `{{deadline a = Sunday of week 2, later if closed, assigned week 3}}`,
    `{{deadline b = Saturday of week 2, earlier if closed, assigned Saturday of week 2}}`,
  ]) == ["2:1: b is due Friday, January 22, before it's assigned"]
}

test "each kind of slip is listed by file, whatever order the files were read in" {
  marks = `{{Monday of week 1}} {{deadline NAME = meeting 1, assigned meeting 2}}`
  course = Course.new(["y", "x"].map(name => handout.parse(name, marks.replace("NAME", name))))
  expect lines(course, term_of(course, midweek_text)) == [
    "x:1: Monday, January 11 is outside the term",
    "y:1: Monday, January 11 is outside the term",
    "x:1: x is due Wednesday, January 13, before it's assigned",
    "y:1: y is due Wednesday, January 13, before it's assigned",
  ]
}

test "nothing in a dropped lesson's row is worth a look, and a repeated row is looked at once" {
  marks = `{{Monday of week 1}} {{day before meeting 1}}`
  expected: List<Text> = [
    "1:1: Tuesday, January 12 is a closed day",
    "1:1: Monday, January 11 is outside the term",
  ]
  expect looks_in([`{{spare row}}` + marks + `{{end plan}}`]) == expected

  course = course_of([`{{lesson: a}}{{lesson: b, optional}}` + marks + `{{end plan}}`])
  one_meeting = "term: 2027-01-13\nmeets: Wednesday\nclosed: 2027-01-12"
  expect lines(course, term_of(course, one_meeting)).is_empty()
}
