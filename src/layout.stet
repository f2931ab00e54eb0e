// Writes the plan's rows in order of date.
import ./calendar { Calendar }
import ./calendar_file
import ./course { Course }
import ./days { Day, Span }
import ./handout { Piece }
import ./plan { Plan }
import ./plan_mark { Field }
import ./term { Deadline, Term }
import ./wording

// A row of the plan, on one of the days that it's written for. Only a meeting has a number.
data Row { day: Day, number: Int?, pieces: List<Piece>, due: List<Deadline> = [] }

// The plan's whole handout, with only prose and ordinary marks left in it.
pub fn lay_out(course: Course, plan: Plan, term: Term) -> List<Piece> {
  claim result
    == plan.before
      + rows_of(course, plan, term).flat_map(row => with_fields(course, term, row))
      + plan.after

  rows = rows_of(course, plan, term)
  plan.before + rows.flat_map(row => with_fields(course, term, row)) + plan.after
}

fn rows_of(course: Course, plan: Plan, term: Term) -> List<Row> {
  // Each meeting has exactly one row, and so does each lost class day if there's an off row.
  claim are_in_order(result) and every row in result { is_row_for_its_day(plan, term, row) }
  claim every day: Day {
    if needs_row(plan, term.calendar, day) {
      any row in result { row.day == day }
    }
  }

  // Each lesson is written on the date that its name has, unless it's optional and dropped.
  claim if term.fits(plan) {
    every name, lesson in plan.lessons {
      if term.placement.dropped.has(name) {
        lesson.pace is :optional
      } else {
        any row in result {
          row.pieces == lesson.row and term.dates.get(name) == Span.of_day(row.day)
        }
      }
    }
  }

  // No deadline is missed or listed twice, and each is listed with its final date.
  claim every row in result {
    row.due.all_distinct(deadline => deadline.name)
      and every deadline in row.due { term.is_due(course, deadline.name, deadline.due) }
  }

  claim if any row in result { has_due_mark(row) } {
    every deadline: Deadline {
      if term.is_due(course, deadline.name, deadline.due) {
        any row in result { has_due_mark(row) and row.due.has(deadline) }
      }
    }
  }

  claim every at, row in result {
    every deadline in row.due {
      is_row_to_list(result, at, deadline.due)
        and every other in 0..result.size { other == at or not result[other].due.has(deadline) }
    }
  }

  var rows = dated_rows(plan, term)
  list_deadlines(edit rows, term.deadlines(course))
  rows
}

fn dated_rows(plan: Plan, term: Term) -> List<Row> {
  claim are_in_order(result)
  claim every row in result { is_row_for_its_day(plan, term, row) and row.due.is_empty() }
  claim every day: Day {
    if needs_row(plan, term.calendar, day) {
      any row in result { row.day == day }
    }
  }

  calendar = term.calendar
  var rows = List<Row>(), meetings = 0
  for day in calendar.term.first..calendar.term.last + 1 {
    invariant meetings == calendar.tally(:meeting, calendar.term.first, day - 1)
    invariant every row in rows {
      row.day < day and is_row_for_its_day(plan, term, row) and row.due.is_empty()
    }

    if calendar.is_a(:meeting, day) {
      meetings += 1
      rows.push(Row { day, number: meetings, pieces: meeting_row(plan, term, day) })
    } else if plan.off is some(pieces) and calendar.meets_on.has(days.weekday_of(day)) {
      rows.push(Row { day, number: none, pieces })
    }
  }

  rows
}

fn meeting_row(plan: Plan, term: Term, day: Day) -> List<Piece> {
  name = term.placement.lessons.get(day)
    else return plan.spare else panic("a meeting with no row stops the run")
  (plan.lessons.get(name) else panic("only the plan's lessons are placed")).row
}

fn list_deadlines(edit rows: List<Row>, deadlines: [Deadline]) {
  proved require are_in_order(rows) and every row in rows { row.due.is_empty() }
  claim are_listed(old rows, deadlines, rows)
  claim if any row in old rows { has_due_mark(row) } {
    every deadline in deadlines {
      any row in rows { row.due.has(deadline) }
    }
  }

  spec bare = rows
  first = rows.find_where(row => row.lists_deadlines()) else return
  for done, deadline in deadlines {
    invariant are_listed(bare, deadlines[..done], rows)
    invariant every listed in deadlines[..done] {
      any row in rows { row.due.has(listed) }
    }

    at = rows.find_last_where(row => row.day <= deadline.due and row.lists_deadlines()) else first
    rows[at].due.push(deadline)
  }
}

fn Row.lists_deadlines(self) -> Bool {
  claim result == has_due_mark(self)

  @pieces.any(piece => piece is :plan_mark(:field(:due), _))
}

fn with_fields(course: Course, term: Term, row: Row) -> List<Piece> {
  // The row is as it was written, but for its "this" marks, and "this day" is the row's own.
  claim result.size == row.pieces.size and every at, piece in row.pieces {
    match piece {
      :plan_mark(:field(:day(style)), _) => result[at] == :prose(wording.day_text(row.day, style))
      :plan_mark(:field(_), _) => result[at] is :prose(_)
      else => result[at] == piece
    }
  }

  row.pieces.map(piece => if piece is :plan_mark(:field(field), _) {
    Piece.prose(field_text(course, term, row, field))
  } else {
    piece
  })
}

fn field_text(course: Course, term: Term, row: Row, field: Field) -> Text {
  match field {
    :day(style) => wording.day_text(row.day, style)
    :number => if row.number is some(number) { "{number}" } else { "" }
    :title => calendar_file.day_off_title(term.dated_lines, row.day) else "No class"
    :due => row.due.map(deadline => due_text(course, deadline)).join(", ")
  }
}

fn due_text(course: Course, deadline: Deadline) -> Text {
  "{course.definition(deadline.name).spelling} ({wording.day_text(deadline.due, :short)})"
}

spec fn are_in_order(rows: [Row]) -> Bool {
  every j in 0..rows.size {
    every i in 0..j { rows[i].day < rows[j].day }
  }
}

spec fn needs_row(plan: Plan, calendar: Calendar, day: Day) -> Bool {
  calendar.is_a(:meeting, day)
    or (plan.off is not none
      and calendar.term.first <= day <= calendar.term.last
      and calendar.meets_on.has(days.weekday_of(day)))
}

// A meeting has its number, and its lesson's row or else the spare one. Any other day is off.
spec fn is_row_for_its_day(plan: Plan, term: Term, row: Row) -> Bool {
  calendar = term.calendar
  if not calendar.is_a(:meeting, row.day) {
    return needs_row(plan, calendar, row.day) and row.number is none and plan.off == row.pieces
  }

  row.number is some(number)
    and number == calendar.tally(:meeting, calendar.term.first, row.day)
    and match term.placement.lessons.get(row.day) {
      some(name) => plan.lessons.get(name)?.row == row.pieces
      none => plan.spare == row.pieces
    }
}

spec fn has_due_mark(row: Row) -> Bool {
  any piece in row.pieces { piece is :plan_mark(:field(:due), _) }
}

// Of the rows with "this due", it's the last that's dated on or before the day, or else the first.
spec fn is_row_to_list(rows: [Row], at: Int, due: Day) -> Bool {
  0 <= at < rows.size and has_due_mark(rows[at]) and every other, row in rows {
    if has_due_mark(row) {
      (other <= at or row.day > due) and (other >= at or rows[at].day <= due)
    }
  }
}

// The rows are the bare ones, and each lists just its own deadlines, in the order given.
spec fn are_listed(bare: [Row], deadlines: [Deadline], rows: [Row]) -> Bool {
  rows.size == bare.size and every at, row in rows {
    row.day == bare[at].day
      and row.number == bare[at].number
      and row.pieces == bare[at].pieces
      and row.due == deadlines.filter(deadline => is_row_to_list(bare, at, deadline.due))
  }
}
