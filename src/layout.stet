// Writes the plan's rows in order of date.
import ./days { Day }
import ./handout { Piece }
import ./plan { Plan }
import ./plan_mark { Field }
import ./term { Term }
import ./wording

// A row of the plan, on one of the days that it's written for.
data Row { day: Day, number: Int, pieces: List<Piece> }

// The plan's whole handout, with only prose and ordinary marks left in it.
pub fn lay_out(plan: Plan, term: Term) -> List<Piece> {
  plan.before + dated_rows(plan, term).flat_map(row => with_fields(row)) + plan.after
}

fn dated_rows(plan: Plan, term: Term) -> List<Row> {
  var rows = List<Row>()
  for at, day in term.calendar.meetings() {
    rows.push(Row { day, number: at + 1, pieces: meeting_row(plan, term, day) })
  }

  rows
}

fn meeting_row(plan: Plan, term: Term, day: Day) -> List<Piece> {
  name = term.placement.lessons.get(day)
    else return plan.spare else panic("a meeting with no row stops the run")
  (plan.lessons.get(name) else panic("only the plan's lessons are placed")).row
}

fn with_fields(row: Row) -> List<Piece> {
  row.pieces.map(piece => if piece is :plan_mark(:field(field), _) {
    Piece.prose(field_text(row, field))
  } else {
    piece
  })
}

fn field_text(row: Row, field: Field) -> Text {
  match field {
    :day(style) => wording.day_text(row.day, style)
    :number => "{row.number}"
  }
}
