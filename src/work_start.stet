// Where a deadline's work starts. NOTES.md gives the same rule in words.
import ./course { Course }
import ./days { Day, Span }
import ./phrase { Phrase }
import ./term { Deadline, Term }
import ./term_pair { Shift, TermPair }
import ./timing { Timing, is_settled }

// The day in each term. `name` is what the report calls the new term's start, if that has a name.
pub data WorkStart { previous: Day, new: Day, name: Text? }

// One way is chosen for both terms, so that they measure from the same kind of thing. Returns none
// if the previous calendar can't say when the work was assigned.
pub fn find(terms: TermPair, shift: Shift) -> WorkStart? {
  proved require terms.has(shift)
  claim (result is none) == lacks_assigned_date(terms, shift)
  claim if result is some(start) { is_work_start(terms, shift, start) }

  if terms.course.definition(shift.name).assigned is some(phrase) {
    return at_assigned_date(terms, phrase)
  }

  at_phrase_event(terms.course, terms.previous, terms.new, shift)
    else at_prior_deadline(terms, shift)
}

fn at_assigned_date(terms: TermPair, assigned: Phrase) -> WorkStart? {
  previous = try terms.previous.lookup(assigned)
  new = terms.new.lookup(assigned) else panic("every mark has a date in the new term")
  WorkStart { previous: previous.last, new: new.last, name: assigned.name() }
}

// The handout's event that the deadline is counted from, if it came earlier in the previous term.
fn at_phrase_event(course: Course, previous: Term, new: Term, shift: Shift) -> WorkStart? {
  timing = course.definition(shift.name).timing
  name = timing.phrase.start.anchor
  if not course.events.has(name) { return none }

  // Either term may lack the event, since a calendar's line dates a deadline without its phrase.
  start = WorkStart {
    previous: (try previous.dates.get(name)).last,
    new: (try new.dates.get(name)).last,
    name,
  }

  if is_earlier_than_phrase(previous, start.previous, timing, shift.previous) {
    start
  } else {
    none
  }
}

// Goes by the day that the phrase and its direction give, even if a calendar's line made the
// deadline due on another. With no direction that may be a closed day, as nothing is handed in
// then.
fn is_earlier_than_phrase(term: Term, event: Day, timing: Timing, due: Day) -> Bool {
  claim result == precedes_phrase(term, event, timing, due)

  outcome = Timing { ..timing, is_deadline: false }.outcome(term.calendar, term.dates)
  given = if outcome is some(:dated(date)) and date.is_one_day() { some(date) } else { none }
  event < (given?.last else due)
}

// Each term counts from its own prior deadline, or else from its first day.
fn at_prior_deadline(terms: TermPair, shift: Shift) -> WorkStart {
  proved require terms.has(shift)
  claim is_previous_prior(terms, shift, result.previous) and is_new_prior(terms, shift, result.new)

  // Each of the new term's deadlines is in one of the two lists.
  prove every other: Deadline {
    if terms.new.is_due(terms.course, other.name, other.due) {
      if terms.previous.dates.get(other.name) is some(date) {
        terms.in_new_order.has(Shift { name: other.name, previous: date.last, new: other.due })
      } else {
        terms.newcomers.has(other)
      }
    }
  }

  prove every other in terms.in_new_order {
    leads(terms, Deadline { name: other.name, due: other.new }, shift)
      == (other.new < shift.new or (other.new == shift.new and other.previous < shift.previous))
  }

  prove every other in terms.newcomers { leads(terms, other, shift) == (other.due < shift.new) }

  in_previous = terms.in_previous_order.last_where(other => other.previous < shift.previous)

  // A deadline that used to be earlier still counts once it has caught up with this one.
  in_new = terms.in_new_order.last_where(
    other => (other.new, other.previous) < (shift.new, shift.previous)
  )
  start = WorkStart {
    previous: in_previous?.previous else terms.previous.calendar.term.first,
    new: in_new?.new else terms.new.calendar.term.first,
    name: in_new?.name,
  }

  // A newcomer counts only if it's later than where the work would start without it.
  if terms.newcomers.last_where(other => other.due < shift.new) is some(newcomer)
      and newcomer.due > start.new {
    return WorkStart { ..start, new: newcomer.due, name: newcomer.name }
  }

  start
}

pub spec fn lacks_assigned_date(terms: TermPair, shift: Shift) -> Bool {
  terms.course.definitions.get(shift.name)?.assigned is some(phrase)
    and terms.previous.lookup(phrase) is none
}

pub spec fn is_work_start(terms: TermPair, shift: Shift, start: WorkStart) -> Bool {
  mark = terms.course.definitions.get(shift.name) else return false
  anchor = mark.timing.phrase.start.anchor
  if mark.assigned is some(phrase) {
    terms.previous.lookup(phrase)?.last == start.previous
      and terms.new.lookup(phrase)?.last == start.new
  } else if terms.course.events.has(anchor)
      and terms.previous.dates.get(anchor) is some(previous)
      and terms.new.dates.get(anchor) is some(new)
      and precedes_phrase(terms.previous, previous.last, mark.timing, shift.previous) {
    previous.last == start.previous and new.last == start.new
  } else {
    is_previous_prior(terms, shift, start.previous) and is_new_prior(terms, shift, start.new)
  }
}

// The event is earlier than the day that the phrase gives, once any direction has moved it. The
// date that the deadline ended up with counts only if the phrase gives no day.
spec fn precedes_phrase(term: Term, event: Day, timing: Timing, due: Day) -> Bool {
  if term.lookup(timing.phrase) is some(landed) and landed.first == landed.last {
    every given: Span? {
      if is_settled(term.calendar, landed.first, timing.if_closed else :stay, given) {
        event < (given?.last else due)
      }
    }
  } else {
    event < due
  }
}

// The day is that of the latest deadline that came earlier, or the term's first if there was none.
spec fn is_previous_prior(terms: TermPair, shift: Shift, day: Day) -> Bool {
  if any other: Shift { terms.has(other) and other.previous < shift.previous } {
    day < shift.previous
      and (any other: Shift { terms.has(other) and other.previous == day })
      and every other: Shift {
        not (terms.has(other) and day < other.previous < shift.previous)
      }
  } else {
    day == terms.previous.calendar.term.first
  }
}

// The same for the new term, where a deadline counts whether or not it has a previous date. But
// newcomers alone can't start the work before the term does.
spec fn is_new_prior(terms: TermPair, shift: Shift, day: Day) -> Bool {
  if any other: Deadline {
    leads(terms, other, shift)
      and (terms.previous.dates.has(other.name) or other.due > terms.new.calendar.term.first)
  } {
    (any other: Deadline { leads(terms, other, shift) and other.due == day })
      and every other: Deadline { not (leads(terms, other, shift) and day < other.due) }
  } else {
    day == terms.new.calendar.term.first
  }
}

// The other deadline is due on an earlier day in the new term, or was in the previous and has
// caught up with this one.
spec fn leads(terms: TermPair, other: Deadline, shift: Shift) -> Bool {
  was_earlier = terms.previous.dates.get(other.name) is some(date) and date.last < shift.previous
  terms.new.is_due(terms.course, other.name, other.due)
    and (other.due < shift.new or (other.due == shift.new and was_earlier))
}
