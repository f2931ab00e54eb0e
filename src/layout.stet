// Writes the plan's rows in order of date.
import ./course { Course }
import ./days { Day }
import ./handout { Piece }
import ./plan { Plan }
import ./plan_mark { Field }
import ./term { Deadline, Term }
import ./wording

// A row of the plan, on one of the days that it's written for. Only a meeting has a number.
data Row { day: Day, number: Int?, pieces: List<Piece>, due: List<Deadline> = [] }

// The plan's whole handout, with only prose and ordinary marks left in it.
pub fn lay_out(course: Course, plan: Plan, term: Term) -> List<Piece> {
  var rows = dated_rows(plan, term)
  list_deadlines(edit rows, term.deadlines(course))
  plan.before + rows.flat_map(row => with_fields(course, term, row)) + plan.after
}

fn dated_rows(plan: Plan, term: Term) -> List<Row> {
  calendar = term.calendar
  var rows = List<Row>(), meetings = 0
  for day in calendar.term.first..calendar.term.last + 1 {
    if calendar.is_a(:meeting, day) {
      meetings += 1
      rows.push(Row { day, number: meetings, pieces: meeting_row(plan, term, day) })
    } else if plan.off is some(pieces) and calendar.meets_on.has(days.weekday_of(day)) {
      rows.push(Row { day, number: none, pieces })
    }
  }

  rows
}

fn meeting_row(plan: Plan, term: Term, day: Day) -> List<Piece> {
  name = term.placement.lessons.get(day)
    else return plan.spare else panic("a meeting with no row stops the run")
  (plan.lessons.get(name) else panic("only the plan's lessons are placed")).row
}

fn list_deadlines(edit rows: List<Row>, deadlines: [Deadline]) {
  first = rows.find_where(row => row.lists_deadlines()) else return
  for deadline in deadlines {
    at = rows.find_last_where(row => row.day <= deadline.due and row.lists_deadlines()) else first
    rows[at].due.push(deadline)
  }
}

fn Row.lists_deadlines(self) -> Bool { @pieces.any(piece => piece is :plan_mark(:field(:due), _)) }

fn with_fields(course: Course, term: Term, row: Row) -> List<Piece> {
  row.pieces.map(piece => if piece is :plan_mark(:field(field), _) {
    Piece.prose(field_text(course, term, row, field))
  } else {
    piece
  })
}

fn field_text(course: Course, term: Term, row: Row, field: Field) -> Text {
  match field {
    :day(style) => wording.day_text(row.day, style)
    :number => if row.number is some(number) { "{number}" } else { "" }
    :title => term.days_off.title_on(row.day) else "No class"
    :due => row.due.map(deadline => due_text(course, deadline)).join(", ")
  }
}

fn due_text(course: Course, deadline: Deadline) -> Text {
  "{course.definition(deadline.name).spelling} ({wording.day_text(deadline.due, :short)})"
}
