import ./calendar { Calendar }
import ./calendar_file
import ./course { Course }
import ./days { Day, Span }
import ./fill
import ./handout
import ./term { Term }

pub fn day(text: Str) -> Day { days.parse_day(text) else panic("a test has a bad date") }
pub fn span(first: Str, last: Str) -> Span { Span { first: day(first), last: day(last) } }
pub fn on(text: Str) -> Span { span(text, text) }

pub fn spring_break() -> Span { span("2027-03-08", "2027-03-12") }

// January 11 and 18 and March 8 are Mondays.
pub fn spring() -> Calendar {
  Calendar {
    term: span("2027-01-11", "2027-04-30"),
    meets_on: [:monday, :wednesday],
    weekend: [:saturday, :sunday],
    holidays: [on("2027-01-18"), spring_break()],
  }
}

// The file for `spring()`.
pub const spring_text = """
  term: 2027-01-11 to 2027-04-30 "Spring 2027"
  meets: Monday and Wednesday
  closed: 2027-01-18 "Martin Luther King Day"
  closed break: 2027-03-08 to 2027-03-12 "Spring Break"
  period finals: 2027-05-03 to 2027-05-07
  """

// A course with a handout for each text. They're named 1, 2 and so on.
pub fn course_of(texts: [Text]) -> Course {
  Course.new(List.filled_by(texts.size, at => handout.parse("{at + 1}", texts[at])))
}

pub fn term_of(course: Course, calendar_text: Str) -> Term {
  Term.new(course, calendar_file.parse("cal", calendar_text))
}

// Five meetings, on January 11, 13, 20, 25 and 27.
pub const short_term = """
  term: 2027-01-11 to 2027-01-27
  meets: Monday, Wednesday
  closed: 2027-01-18 "MLK Day"
  """

// What the handouts become, or else the mistakes that stop the run.
pub fn outcome_of(texts: [Text], calendar_text: Str = short_term) -> List<Text> {
  {
    course = course_of(texts)
    fill.fill_handouts(course, term_of(course, calendar_text)).values()
  } catch e {
    e.remarks.map(each => "{each}")
  }
}

// What to write in a handout to get this prose, or none if README.md says that it can't be written.
pub fn escaped(prose: Str) -> Text? {
  (before, some(after)) = prose.cut_last_text(`{{`) else return prose
  if before.replace(`\\`, "").ends_with(`\`) { return none }
  (try escaped(before)) + `\{{` + after
}
