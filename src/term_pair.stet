// One course in two terms, which are always called the previous and the new.
import ./course { Course }
import ./days { Day }
import ./term { Deadline, Term }

// A deadline that has a date in both terms.
pub data Shift { name: Text, previous: Day, new: Day }

pub type TermPair {
  pub readonly course: read Course,
  pub readonly previous: read Term,
  pub readonly new: read Term,
  pub readonly in_previous_order: List<Shift>,
  pub readonly in_new_order: List<Shift>,
  pub readonly newcomers: List<Deadline>,  // those that the previous calendar can't date
}
  claim are_all_shifts(@course, @previous, @new, @in_previous_order)
  claim are_all_shifts(@course, @previous, @new, @in_new_order)
  claim are_all_newcomers(@course, @previous, @new, @newcomers)
  claim @in_previous_order.sorted((a, b) => a.previous < b.previous)
  claim @in_new_order.sorted((a, b) => a.new < b.new)
  claim @newcomers.sorted((a, b) => a.due < b.due)

// Every deadline has to have a date in the new term.
pub fn TermPair.of(course: Course, previous: Term, new: Term) -> TermPair {
  claim identical(result.course, course)
  claim identical(result.previous, previous) and identical(result.new, new)

  shifts = previous.deadlines(course)
    .map(each => Shift { name: each.name, previous: each.due, new: new.event_date(each.name).last })
  TermPair {
    course,
    previous,
    new,
    in_new_order: shifts.sorted_by(shift => shift.new),
    in_previous_order: shifts,
    newcomers: new.deadlines(course).filter(each => not previous.dates.has(each.name)),
  }
}

pub spec fn TermPair.has(self, shift: Shift) -> Bool { is_shift(@course, @previous, @new, shift) }

spec fn is_shift(course: Course, previous: Term, new: Term, shift: Shift) -> Bool {
  previous.is_due(course, shift.name, shift.previous) and new.is_due(course, shift.name, shift.new)
}

spec fn are_all_shifts(course: Course, previous: Term, new: Term, all: [Shift]) -> Bool {
  every shift: Shift { all.has(shift) == is_shift(course, previous, new, shift) }
}

spec fn are_all_newcomers(course: Course, previous: Term, new: Term, all: [Deadline]) -> Bool {
  every deadline: Deadline {
    all.has(deadline)
      == (new.is_due(course, deadline.name, deadline.due) and not previous.dates.has(deadline.name))
  }
}
