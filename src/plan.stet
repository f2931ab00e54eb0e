// Finds the class-by-class plan among a course's handouts, and splits it into rows.
import ./handout { Handout, Piece }
import ./plan_mark { Pace, RowKind }
import ./remark { Place, Remark }

pub data Plan {
  place: Place,                        // that of its first row mark
  before: List<Piece>,                 // what its handout has before that mark
  after: List<Piece>,                  // and after its end
  lessons: Map<Text, Lesson> = Map(),  // by name, in the order written
  spare: List<Piece>? = none,
  off: List<Piece>? = none,
}

pub data Lesson { place: Place, pace: Pace, row: List<Piece> }

// Returns none if the course has no plan.
pub fn find(handouts: [Handout]) -> Plan? {
  claim if succeeds and result is some(found) {
    any each in handouts { is_split_from(found, each.pieces) }
  }

  check_shape(handouts)
  for each in handouts {
    if split(each.pieces) is some(plan) { return plan }
  }

  none
}

fn split(pieces: [Piece]) -> Plan? {
  claim if result is some(found) { is_split_from(found, pieces) }

  start = try pieces.find_where(piece => is_boundary(piece))
  end = try pieces.find_last_where(piece => is_boundary(piece))
  :plan_mark(_, place) = pieces[start] else panic("a boundary is one of the plan's marks")
  var plan = Plan { place, before: pieces[..start], after: pieces[end + 1..] }
  for at, piece in pieces {
    invariant has_rows_from(plan, pieces) and has_each_row(plan, pieces[..at])

    :plan_mark(:row(kind), row_place) = piece else continue
    row = first_row(pieces[at + 1..])
    match kind {
      :lesson(name, pace) => plan.lessons[name] = Lesson { place: row_place, pace, row }
      :spare => plan.spare = row
      :off => plan.off = row
    }
  }

  plan
}

fn first_row(pieces: [Piece]) -> List<Piece> {
  claim is_first_row(pieces, result)

  pieces[..pieces.find_where(piece => is_boundary(piece)) else panic("a plan has an end")]
}

fn is_boundary(piece: Piece) -> Bool { piece is :plan_mark(:row(_) | :end, _) }

// The plan has what's before its first mark and after its last, and the rows between as written.
pub spec fn is_split_from(plan: Plan, pieces: [Piece]) -> Bool {
  start = pieces.find_where(piece => piece is :plan_mark(:row(_) | :end, _)) else return false
  end = pieces.find_last_where(piece => piece is :plan_mark(:row(_) | :end, _)) else return false
  plan.before == pieces[..start]
    and plan.after == pieces[end + 1..]
    and has_rows_from(plan, pieces)
    and has_each_row(plan, pieces)
}

spec fn has_rows_from(plan: Plan, pieces: [Piece]) -> Bool {
  (every name, lesson in plan.lessons { is_row(pieces, :lesson(name, lesson.pace), lesson.row) })
    and (plan.spare is not some(spare) or is_row(pieces, :spare, spare))
    and (plan.off is not some(off) or is_row(pieces, :off, off))
}

spec fn has_each_row(plan: Plan, pieces: [Piece]) -> Bool {
  every piece in pieces {
    match piece {
      :plan_mark(:row(:lesson(name, _)), _) => plan.lessons.has(name)
      :plan_mark(:row(:spare), _) => plan.spare is not none
      :plan_mark(:row(:off), _) => plan.off is not none
      else => true
    }
  }
}

// The row is all that lies between a mark of this kind and the next row mark or the end.
spec fn is_row(pieces: [Piece], kind: RowKind, row: [Piece]) -> Bool {
  any at, piece in pieces {
    piece is :plan_mark(:row(found), _) and found == kind and is_first_row(pieces[at + 1..], row)
  }
}

spec fn is_first_row(pieces: [Piece], row: [Piece]) -> Bool {
  pieces.find_where(piece => piece is :plan_mark(:row(_) | :end, _)) is some(end)
    and row == pieces[..end]
}

// What the marks so far have said of the plan.
type Shape {
  first_plan: Place? = none,
  open_plan: Place? = none,  // the one that's waiting for its end
  row: RowKind? = none,
  spare: Place? = none,
  off: Place? = none,
  mistakes: List<Remark> = [],
}

fn check_shape(handouts: [Handout]) {
  var shape = Shape {}
  for each in handouts {
    for piece in each.pieces { shape.read(piece) }

    if shape.open_plan is some(place) {
      shape.refuse(place, `this plan has no {{end plan}} in its handout`)
      shape.close_plan()
    }
  }

  remark.stop_if_any(shape.mistakes)
}

fn Shape.read(edit self, piece: Piece) {
  match piece {
    :plan_mark(:row(kind), place) => @start_row(kind, place)
    :plan_mark(:end, place) => {
      if @open_plan is none { @refuse(place, "there's no plan here to end") }
      @close_plan()
    }
    :plan_mark(:field(:title), place) => if @row is not some(:off) {
      @refuse(place, "this mark only works in an off row")
    }
    :plan_mark(:field(_), place) => if @row is none {
      @refuse(place, "this mark only works in a row of the plan")
    }
    :mark(mark) => if mark.defines is some(name)
        and @row is some(:lesson(_, :optional) | :spare | :off) {
      @refuse(mark.place, "\"{name}\" can't be defined in a row that may be left out or repeated")
    }
    :prose(_) | :unreadable(_) => {}
  }
}

fn Shape.start_row(edit self, kind: RowKind, place: Place) {
  if @open_plan is none {
    @open_plan = place
    only_once(edit @first_plan, place, "plan", edit @mistakes)
  }

  @row = kind
  match kind {
    :lesson(_, _) => {}
    :spare => only_once(edit @spare, place, "spare row", edit @mistakes)
    :off => only_once(edit @off, place, "off row", edit @mistakes)
  }
}

fn Shape.close_plan(edit self) {
  @open_plan = none
  @row = none
}

fn Shape.refuse(edit self, place: Place, message: Str) { @mistakes.push(Remark { place, message }) }

fn only_once(edit first: Place?, place: Place, what: Str, edit mistakes: List<Remark>) {
  if first is some(earlier) {
    mistakes.push(Remark { place, message: "this is a second {what}. The first is at {earlier}" })
  } else {
    first = place
  }
}
