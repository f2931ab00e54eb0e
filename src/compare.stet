// What the new calendar does to the deadlines, compared with the previous one.
import ./course { Course }
import ./days { Day, Span }
import ./phrase { Phrase, Route, term_name }
import ./term { Deadline, Term }
import ./term_pair { Shift, TermPair }
import ./timing { Timing, is_settled }
import ./wording { day_text }

pub fn order_changes(terms: TermPair) -> List<Text> {
  // Every two deadlines are looked at, and there's a line for them if their order has changed.
  claim every a: Shift {
    every b: Shift {
      if terms.has(a) and terms.has(b) and not keep_their_order(a, b) {
        result.has(order_text(a, b)) or result.has(order_text(b, a))
      }
    }
  }

  all = terms.in_previous_order
  var found = List<Text>()
  for at, a in all {
    invariant every i in 0..at {
      every j in i + 1..all.size {
        keep_their_order(all[i], all[j]) or found.has(order_text(all[i], all[j]))
      }
    }

    found.append(all[at + 1..].filter_map(b => order_change(a, b)))
  }

  found
}

spec fn keep_their_order(a: Shift, b: Shift) -> Bool {
  (a.previous < b.previous) == (a.new < b.new) and (b.previous < a.previous) == (b.new < a.new)
}

fn order_change(a: Shift, b: Shift) -> Text? {
  claim (result is none) == keep_their_order(a, b)

  if order_of(a.previous, b.previous) == order_of(a.new, b.new) { none } else { order_text(a, b) }
}

fn order_text(a: Shift, b: Shift) -> Text {
  (previous, new) = (order_of(a.previous, b.previous), order_of(a.new, b.new))
  "{a.name} ({day_text(a.new, :short)}) is now {new.words} {b.name} ({day_text(b.new, :short)}), "
    + "and was {previous.words} it"
}

table Order | words: Str {
  earlier   | "before"
  same_day  | "on the same day as"
  later     | "after"
}

fn order_of(a: Day, b: Day) -> Order {
  if a < b { :earlier } else if a > b { :later } else { :same_day }
}

pub data WorkingTime { shorter: List<Text> = [], not_compared: List<Text> = [] }

pub fn working_time(terms: TermPair) -> WorkingTime {
  proved require terms.previous.dates.get(term_name) == terms.previous.calendar.term
  proved require terms.new.dates.get(term_name) == terms.new.calendar.term

  // No deadline is passed over. It's listed as not compared, or it's measured and any loss is told.
  claim every deadline in terms.new.deadlines(terms.course) {
    terms.previous.dates.has(deadline.name) or result.not_compared.has(deadline.name)
  }

  claim every shift: Shift {
    if terms.has(shift) {
      if lacks_assigned_date(terms, shift) {
        result.not_compared.has(shift.name)
      } else {
        any time: Allowance {
          is_measured(terms, shift, time)
            and (time.has >= time.had or result.shorter.has(loss_text(shift, time)))
        }
      }
    }
  }

  var found = WorkingTime { not_compared: terms.newcomers.map(deadline => deadline.name) }
  for at, shift in terms.in_previous_order {
    invariant every done in terms.in_previous_order[..at] {
      if lacks_assigned_date(terms, done) {
        found.not_compared.has(done.name)
      } else {
        any time: Allowance {
          is_measured(terms, done, time)
            and (time.has >= time.had or found.shorter.has(loss_text(done, time)))
        }
      }
    }

    match measure(terms, shift) {
      none => found.not_compared.push(shift.name)
      some(time) => if time.has < time.had { found.shorter.push(loss_text(shift, time)) }
    }
  }

  found
}

// The working days that a deadline had and has, and when they start. `start` is for the new term.
data Allowance { start: Phrase, previous_start: Day, new_start: Day, had: Int, has: Int }

// Returns none if the previous calendar can't say when the work started.
fn measure(terms: TermPair, shift: Shift) -> Allowance? {
  proved require terms.previous.dates.get(term_name) == terms.previous.calendar.term
  proved require terms.new.dates.get(term_name) == terms.new.calendar.term
  proved require terms.has(shift)
  claim (result is none) == lacks_assigned_date(terms, shift)
  claim if result is some(time) { is_measured(terms, shift, time) }

  // Each of the new term's deadlines is in one of the two lists.
  prove every other: Deadline {
    if terms.new.is_due(terms.course, other.name, other.due) {
      if terms.previous.dates.get(other.name) is some(date) {
        terms.in_new_order.has(Shift { name: other.name, previous: date.last, new: other.due })
      } else {
        terms.newcomers.has(other)
      }
    }
  }

  prove every other in terms.in_new_order {
    leads(terms, Deadline { name: other.name, due: other.new }, shift)
      == (other.new < shift.new or (other.new == shift.new and other.previous < shift.previous))
  }

  prove every other in terms.newcomers { leads(terms, other, shift) == (other.due < shift.new) }

  own_start = own_work_start(terms.course, terms.previous, terms.new, shift)
  spec has_own_start = own_start is not none
  start = (copy own_start) else name_or_term_start(
    prior_now(terms.in_new_order, terms.newcomers, shift, terms.new.calendar.term.first)
  )
  old_phrase = own_start else name_or_term_start(prior_before(terms.in_previous_order, shift))
  previous_start = (try terms.previous.lookup(old_phrase)).last
  new_start = (terms.new.lookup(start) else panic("every mark has a date in the new term")).last
  prove has_own_start or is_old_prior(terms, shift, previous_start)
  prove has_own_start or is_new_prior(terms, shift, new_start)

  Allowance {
    start,
    previous_start,
    new_start,
    had: terms.previous.calendar.working_days(previous_start, shift.previous),
    has: terms.new.calendar.working_days(new_start, shift.new),
  }
}

fn loss_text(shift: Shift, time: Allowance) -> Text {
  amount = time.has.with_noun("working day", "working days")
  date = day_text(time.new_start, :short)
  since = if time.start.name() is some(name) { "{name} ({date})" } else { date }
  "{shift.name}: {amount} after {since}, down from {time.had}"
}

// What the deadline's mark says or implies that its work starts from. This is chosen once, so
// that both terms measure from the same thing.
fn own_work_start(course: Course, previous: Term, new: Term, shift: Shift) -> Phrase? {
  mark = course.definition(shift.name)
  if mark.assigned is some(assigned) { return assigned }

  anchor = mark.timing.phrase.start.anchor
  if new.set_days.has(shift.name) and not new.dates.has(anchor) { return none }

  date = try previous.dates.get(anchor)
  is_earlier = is_before_phrase(previous, date.last, mark.timing, shift.previous)
  if course.events.has(anchor) and is_earlier { Phrase.of_name(anchor) } else { none }
}

// Goes by the day that the phrase and its direction give, even if a calendar's line made the
// deadline due on another. With no direction that may be a closed day, as nothing is handed in
// then.
fn is_before_phrase(term: Term, event: Day, timing: Timing, due: Day) -> Bool {
  claim result == comes_before_phrase(term, event, timing, due)

  outcome = Timing { ..timing, is_deadline: false }.outcome(term.calendar, term.dates)
  given = if outcome is some(:dated(date)) and date.is_one_day() { some(date) } else { none }
  event < (given?.last else due)
}

// The deadline that came before this one in the previous term.
fn prior_before(in_previous_order: [Shift], shift: Shift) -> Text? {
  (try in_previous_order.last_where(other => other.previous < shift.previous)).name
}

// The deadline that comes before it now, or has caught up with it, which a newcomer can't have.
// A newcomer counts only if it's later than where the work would start without it.
fn prior_now(in_new_order: [Shift], newcomers: [Deadline], shift: Shift, term_start: Day) -> Text? {
  compared =
    in_new_order.last_where(other => (other.new, other.previous) < (shift.new, shift.previous))
  newcomer = newcomers.last_where(other => other.due < shift.new) else return compared?.name
  if newcomer.due > (compared?.new else term_start) { newcomer.name } else { compared?.name }
}

fn name_or_term_start(name: Text?) -> Phrase {
  if name is some(deadline) { return Phrase.of_name(deadline) }
  start_of_term = Route { anchor: term_name, steps: [:nth(1, :any_day)] }
  Phrase { start: start_of_term, end: start_of_term }
}

spec fn lacks_assigned_date(terms: TermPair, shift: Shift) -> Bool {
  terms.course.definitions.get(shift.name)?.assigned is some(phrase)
    and terms.previous.lookup(phrase) is none
}

// Each term's open days are counted from that term's own start, up to its own date for the
// deadline.
spec fn is_measured(terms: TermPair, shift: Shift, time: Allowance) -> Bool {
  mark = terms.course.definitions.get(shift.name) else return false
  anchor = mark.timing.phrase.start.anchor
  starts_are_right = if mark.assigned is some(phrase) {
    terms.previous.lookup(phrase)?.last == time.previous_start
      and terms.new.lookup(phrase)?.last == time.new_start
  } else if terms.course.events.has(anchor)
      and (terms.new.dates.has(anchor) or not terms.new.set_days.has(shift.name))
      and terms.previous.dates.get(anchor) is some(date)
      and comes_before_phrase(terms.previous, date.last, mark.timing, shift.previous) {
    date.last == time.previous_start and terms.new.dates.get(anchor)?.last == time.new_start
  } else {
    is_old_prior(terms, shift, time.previous_start) and is_new_prior(terms, shift, time.new_start)
  }

  starts_are_right
    and time.had
      == terms.previous.calendar.tally(:working_day, time.previous_start + 1, shift.previous)
    and time.has == terms.new.calendar.tally(:working_day, time.new_start + 1, shift.new)
}

// The event is before the day that the phrase gives, once any direction has moved it. The date that
// the deadline ended up with counts only if the phrase gives no day.
spec fn comes_before_phrase(term: Term, event: Day, timing: Timing, due: Day) -> Bool {
  if term.lookup(timing.phrase) is some(landed) and landed.first == landed.last {
    every given: Span? {
      if is_settled(term.calendar, landed.first, timing.if_closed else :stay, given) {
        event < (given?.last else due)
      }
    }
  } else {
    event < due
  }
}

// The day is that of the latest deadline that came earlier, or the term's first if there was none.
spec fn is_old_prior(terms: TermPair, shift: Shift, day: Day) -> Bool {
  if any other: Shift { terms.has(other) and other.previous < shift.previous } {
    day < shift.previous
      and (any other: Shift { terms.has(other) and other.previous == day })
      and every other: Shift {
        not (terms.has(other) and day < other.previous < shift.previous)
      }
  } else {
    day == terms.previous.calendar.term.first
  }
}

// The same for the new term, where a deadline counts whether or not it had a date before. But
// newcomers alone can't start the work before the term does.
spec fn is_new_prior(terms: TermPair, shift: Shift, day: Day) -> Bool {
  if any other: Deadline {
    leads(terms, other, shift)
      and (terms.previous.dates.has(other.name) or other.due > terms.new.calendar.term.first)
  } {
    (any other: Deadline { leads(terms, other, shift) and other.due == day })
      and every other: Deadline { not (leads(terms, other, shift) and day < other.due) }
  } else {
    day == terms.new.calendar.term.first
  }
}

// The other deadline is now due on an earlier day, or used to be and has caught up with this one.
spec fn leads(terms: TermPair, other: Deadline, shift: Shift) -> Bool {
  was_earlier = terms.previous.dates.get(other.name) is some(date) and date.last < shift.previous
  terms.new.is_due(terms.course, other.name, other.due)
    and (other.due < shift.new or (other.due == shift.new and was_earlier))
}
