// What the new calendar does to the deadlines, compared with the previous one.
import ./course { Course }
import ./days { Day, Span }
import ./phrase { Phrase, Route, term_name }
import ./term { Deadline, Term }
import ./timing { Timing, is_settled }
import ./wording { day_text }

data Shift { name: Text, was: Day, now: Day }

spec fn is_shift(course: Course, previous: Term, term: Term, shift: Shift) -> Bool {
  previous.is_due(course, shift.name, shift.was) and term.is_due(course, shift.name, shift.now)
}

spec fn are_all_shifts(course: Course, previous: Term, term: Term, all: [Shift]) -> Bool {
  every shift: Shift { all.has(shift) == is_shift(course, previous, term, shift) }
}

// A newcomer is a deadline of the new term that the previous calendar can't date.
spec fn are_all_newcomers(course: Course, previous: Term, term: Term, all: [Deadline]) -> Bool {
  every deadline: Deadline {
    all.has(deadline)
      == (term.is_due(course, deadline.name, deadline.due)
        and not previous.dates.has(deadline.name))
  }
}

// The deadlines that have a date in both terms, in their previous order.
fn shifts(course: Course, previous: Term, term: Term) -> List<Shift> {
  claim are_all_shifts(course, previous, term, result)
  claim result.sorted((a, b) => a.was < b.was)

  previous.deadlines(course)
    .map(each => Shift { name: each.name, was: each.due, now: term.event_date(each.name).last })
}

pub fn order_changes(course: Course, previous: Term, term: Term) -> List<Text> {
  // Every two deadlines are looked at, and there's a line for them if their order has changed.
  claim every a: Shift {
    every b: Shift {
      if is_shift(course, previous, term, a)
          and is_shift(course, previous, term, b)
          and not keep_their_order(a, b) {
        result.has(order_text(a, b)) or result.has(order_text(b, a))
      }
    }
  }

  all = shifts(course, previous, term)
  var found = List<Text>()
  for at, a in all {
    invariant every i in 0..at {
      every j in i + 1..all.size {
        keep_their_order(all[i], all[j]) or found.has(order_text(all[i], all[j]))
      }
    }

    found.append(all[at + 1..].filter_map(b => order_change(a, b)))
  }

  found
}

spec fn keep_their_order(a: Shift, b: Shift) -> Bool {
  (a.was < b.was) == (a.now < b.now) and (b.was < a.was) == (b.now < a.now)
}

fn order_change(a: Shift, b: Shift) -> Text? {
  claim (result is none) == keep_their_order(a, b)

  if order_of(a.was, b.was) == order_of(a.now, b.now) { none } else { order_text(a, b) }
}

fn order_text(a: Shift, b: Shift) -> Text {
  (was, now) = (order_of(a.was, b.was), order_of(a.now, b.now))
  "{a.name} ({day_text(a.now, :short)}) is now {now.words} {b.name} ({day_text(b.now, :short)}), "
    + "and was {was.words} it"
}

table Order | words: Str {
  earlier   | "before"
  same_day  | "on the same day as"
  later     | "after"
}

fn order_of(a: Day, b: Day) -> Order {
  if a < b { :earlier } else if a > b { :later } else { :same_day }
}

pub data WorkingTime { shorter: List<Text> = [], not_compared: List<Text> = [] }

pub fn working_time(course: Course, previous: Term, term: Term) -> WorkingTime {
  proved require previous.dates.get(term_name) == previous.calendar.term
  proved require term.dates.get(term_name) == term.calendar.term

  // No deadline is passed over. It's listed as not compared, or it's measured and any loss is told.
  claim every deadline in term.deadlines(course) {
    previous.dates.has(deadline.name) or result.not_compared.has(deadline.name)
  }

  claim every shift: Shift {
    if is_shift(course, previous, term, shift) {
      if lacks_assigned_date(course, previous, shift) {
        result.not_compared.has(shift.name)
      } else {
        any time: Allowance {
          is_measured(course, previous, term, shift, time)
            and (time.has >= time.had or result.shorter.has(loss_text(shift, time)))
        }
      }
    }
  }

  newcomers = term.deadlines(course).filter(deadline => not previous.dates.has(deadline.name))
  var found = WorkingTime { not_compared: newcomers.map(deadline => deadline.name) }
  in_old_order = shifts(course, previous, term)
  in_new_order = in_old_order.sorted_by(shift => shift.now)
  for at, shift in in_old_order {
    invariant every done in in_old_order[..at] {
      if lacks_assigned_date(course, previous, done) {
        found.not_compared.has(done.name)
      } else {
        any time: Allowance {
          is_measured(course, previous, term, done, time)
            and (time.has >= time.had or found.shorter.has(loss_text(done, time)))
        }
      }
    }

    match measure(course, previous, term, shift, in_old_order, in_new_order, newcomers) {
      none => found.not_compared.push(shift.name)
      some(time) => if time.has < time.had { found.shorter.push(loss_text(shift, time)) }
    }
  }

  found
}

// The working days that a deadline had and has, and when they start. `start` is for the new term.
data Allowance { start: Phrase, old_start: Day, new_start: Day, had: Int, has: Int }

// Returns none if the previous calendar can't say when the work started.
fn measure(
  course: Course,
  previous: Term,
  term: Term,
  shift: Shift,
  in_old_order: [Shift],
  in_new_order: [Shift],
  newcomers: [Deadline],
) -> Allowance? {
  proved require previous.dates.get(term_name) == previous.calendar.term
  proved require term.dates.get(term_name) == term.calendar.term
  proved require is_shift(course, previous, term, shift)
  proved require are_all_shifts(course, previous, term, in_old_order)
  proved require are_all_shifts(course, previous, term, in_new_order)
  proved require in_old_order.sorted((a, b) => a.was < b.was)
  proved require in_new_order.sorted((a, b) => a.now < b.now)
  proved require are_all_newcomers(course, previous, term, newcomers)
  proved require newcomers.sorted((a, b) => a.due < b.due)
  claim (result is none) == lacks_assigned_date(course, previous, shift)
  claim if result is some(time) { is_measured(course, previous, term, shift, time) }

  // Each of the new term's deadlines is in one of the two lists.
  prove every other: Deadline {
    if term.is_due(course, other.name, other.due) {
      if previous.dates.get(other.name) is some(date) {
        in_new_order.has(Shift { name: other.name, was: date.last, now: other.due })
      } else {
        newcomers.has(other)
      }
    }
  }

  prove every other in in_new_order {
    leads(course, previous, term, Deadline { name: other.name, due: other.now }, shift)
      == (other.now < shift.now or (other.now == shift.now and other.was < shift.was))
  }

  prove every other in newcomers {
    leads(course, previous, term, other, shift) == (other.due < shift.now)
  }

  own_start = own_work_start(course, previous, term, shift)
  spec has_own_start = own_start is not none
  start = (copy own_start)
    else name_or_term_start(prior_now(in_new_order, newcomers, shift, term.calendar.term.first))
  old_phrase = own_start else name_or_term_start(prior_before(in_old_order, shift))
  old_start = (try previous.lookup(old_phrase)).last
  new_start = (term.lookup(start) else panic("every mark has a date in the new term")).last
  prove has_own_start or is_old_prior(course, previous, term, shift, old_start)
  prove has_own_start or is_new_prior(course, previous, term, shift, new_start)

  Allowance {
    start,
    old_start,
    new_start,
    had: previous.calendar.working_days(old_start, shift.was),
    has: term.calendar.working_days(new_start, shift.now),
  }
}

fn loss_text(shift: Shift, time: Allowance) -> Text {
  amount = time.has.with_noun("working day", "working days")
  date = day_text(time.new_start, :short)
  since = if time.start.name() is some(name) { "{name} ({date})" } else { date }
  "{shift.name}: {amount} after {since}, down from {time.had}"
}

// What the deadline's mark says or implies that its work starts from. This is chosen once, so
// that both terms measure from the same thing.
fn own_work_start(course: Course, previous: Term, term: Term, shift: Shift) -> Phrase? {
  mark = course.definition(shift.name)
  if mark.assigned is some(assigned) { return assigned }

  anchor = mark.timing.phrase.start.anchor
  if term.set_days.has(shift.name) and not term.dates.has(anchor) { return none }

  date = try previous.dates.get(anchor)
  is_earlier = is_before_phrase(previous, date.last, mark.timing, shift.was)
  if course.events.has(anchor) and is_earlier { Phrase.of_name(anchor) } else { none }
}

// Goes by the day that the phrase and its direction give, even if a calendar's line made the
// deadline due on another. With no direction that may be a closed day, as nothing is handed in
// then.
fn is_before_phrase(term: Term, event: Day, timing: Timing, due: Day) -> Bool {
  claim result == comes_before_phrase(term, event, timing, due)

  outcome = Timing { ..timing, is_deadline: false }.outcome(term.calendar, term.dates)
  given = if outcome is some(:dated(date)) and date.is_one_day() { some(date) } else { none }
  event < (given?.last else due)
}

// The deadline that came before this one in the previous term.
fn prior_before(in_old_order: [Shift], shift: Shift) -> Text? {
  (try in_old_order.last_where(other => other.was < shift.was)).name
}

// The deadline that comes before it now, or has caught up with it, which a newcomer can't have.
// A newcomer counts only if it's later than where the work would start without it.
fn prior_now(in_new_order: [Shift], newcomers: [Deadline], shift: Shift, term_start: Day) -> Text? {
  compared = in_new_order.last_where(other => (other.now, other.was) < (shift.now, shift.was))
  newcomer = newcomers.last_where(other => other.due < shift.now) else return compared?.name
  if newcomer.due > (compared?.now else term_start) { newcomer.name } else { compared?.name }
}

fn name_or_term_start(name: Text?) -> Phrase {
  if name is some(deadline) { return Phrase.of_name(deadline) }
  start_of_term = Route { anchor: term_name, steps: [:nth(1, :any_day)] }
  Phrase { start: start_of_term, end: start_of_term }
}

spec fn lacks_assigned_date(course: Course, previous: Term, shift: Shift) -> Bool {
  course.definitions.get(shift.name)?.assigned is some(phrase) and previous.lookup(phrase) is none
}

// Each term's open days are counted from that term's own start, up to its own date for the
// deadline.
spec fn is_measured(
  course: Course,
  previous: Term,
  term: Term,
  shift: Shift,
  time: Allowance,
) -> Bool {
  mark = course.definitions.get(shift.name) else return false
  anchor = mark.timing.phrase.start.anchor
  starts_are_right = if mark.assigned is some(phrase) {
    previous.lookup(phrase)?.last == time.old_start and term.lookup(phrase)?.last == time.new_start
  } else if course.events.has(anchor)
      and (term.dates.has(anchor) or not term.set_days.has(shift.name))
      and previous.dates.get(anchor) is some(date)
      and comes_before_phrase(previous, date.last, mark.timing, shift.was) {
    date.last == time.old_start and term.dates.get(anchor)?.last == time.new_start
  } else {
    is_old_prior(course, previous, term, shift, time.old_start)
      and is_new_prior(course, previous, term, shift, time.new_start)
  }

  starts_are_right
    and time.had == previous.calendar.tally(:working_day, time.old_start + 1, shift.was)
    and time.has == term.calendar.tally(:working_day, time.new_start + 1, shift.now)
}

// The event is before the day that the phrase gives, once any direction has moved it. The date that
// the deadline ended up with counts only if the phrase gives no day.
spec fn comes_before_phrase(term: Term, event: Day, timing: Timing, due: Day) -> Bool {
  if term.lookup(timing.phrase) is some(landed) and landed.first == landed.last {
    every given: Span? {
      if is_settled(term.calendar, landed.first, timing.if_closed else :stay, given) {
        event < (given?.last else due)
      }
    }
  } else {
    event < due
  }
}

// The day is that of the latest deadline that came earlier, or the term's first if there was none.
spec fn is_old_prior(course: Course, previous: Term, term: Term, shift: Shift, day: Day) -> Bool {
  if any other: Shift {
    is_shift(course, previous, term, other) and other.was < shift.was
  } {
    day < shift.was
      and (any other: Shift { is_shift(course, previous, term, other) and other.was == day })
      and every other: Shift {
        not (is_shift(course, previous, term, other) and day < other.was < shift.was)
      }
  } else {
    day == previous.calendar.term.first
  }
}

// The same for the new term, where a deadline counts whether or not it had a date before. But
// newcomers alone can't start the work before the term does.
spec fn is_new_prior(course: Course, previous: Term, term: Term, shift: Shift, day: Day) -> Bool {
  if any other: Deadline {
    leads(course, previous, term, other, shift)
      and (previous.dates.has(other.name) or other.due > term.calendar.term.first)
  } {
    (any other: Deadline {
      leads(course, previous, term, other, shift) and other.due == day
    })
      and every other: Deadline {
        not (leads(course, previous, term, other, shift) and day < other.due)
      }
  } else {
    day == term.calendar.term.first
  }
}

// The other deadline is now due on an earlier day, or used to be and has caught up with this one.
spec fn leads(course: Course, previous: Term, term: Term, other: Deadline, shift: Shift) -> Bool {
  was_earlier = previous.dates.get(other.name) is some(date) and date.last < shift.was
  term.is_due(course, other.name, other.due)
    and (other.due < shift.now or (other.due == shift.now and was_earlier))
}
