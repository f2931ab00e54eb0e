// What the new calendar does to the deadlines, compared with the previous one.
import ./course { Course }
import ./days { Day }
import ./phrase { Phrase, Route, term_name }
import ./term { Term }
import ./wording { day_text }

data Shift { name: Text, was: Day, now: Day }

spec fn is_shift(course: Course, previous: Term, term: Term, shift: Shift) -> Bool {
  previous.is_due(course, shift.name, shift.was) and term.is_due(course, shift.name, shift.now)
}

// The deadlines that have a date in both terms, in their previous order.
fn shifts(course: Course, previous: Term, term: Term) -> List<Shift> {
  claim every shift: Shift { result.has(shift) == is_shift(course, previous, term, shift) }
  claim every j in 0..result.size {
    every i in 0..j { result[i].was <= result[j].was }
  }

  previous.deadlines(course)
    .map(each => Shift { name: each.name, was: each.due, now: term.event_date(each.name).last })
}

pub fn order_changes(course: Course, previous: Term, term: Term) -> List<Text> {
  // Every two deadlines are looked at, and there's a line for them if their order has changed.
  claim every a: Shift {
    every b: Shift {
      if is_shift(course, previous, term, a)
          and is_shift(course, previous, term, b)
          and not keep_their_order(a, b) {
        result.has(order_text(a, b)) or result.has(order_text(b, a))
      }
    }
  }

  all = shifts(course, previous, term)
  var found = List<Text>()
  for at, a in all {
    invariant every i in 0..at {
      every j in i + 1..all.size {
        keep_their_order(all[i], all[j]) or found.has(order_text(all[i], all[j]))
      }
    }

    found.append(all[at + 1..].filter_map(b => order_change(a, b)))
  }

  found
}

spec fn keep_their_order(a: Shift, b: Shift) -> Bool {
  (a.was < b.was) == (a.now < b.now) and (b.was < a.was) == (b.now < a.now)
}

fn order_change(a: Shift, b: Shift) -> Text? {
  claim (result is none) == keep_their_order(a, b)

  if order_of(a.was, b.was) == order_of(a.now, b.now) { none } else { order_text(a, b) }
}

fn order_text(a: Shift, b: Shift) -> Text {
  (was, now) = (order_of(a.was, b.was), order_of(a.now, b.now))
  "{a.name} ({day_text(a.now, :short)}) is now {now.words} {b.name} ({day_text(b.now, :short)}), "
    + "and was {was.words} it"
}

table Order | words: Str {
  earlier   | "before"
  same_day  | "on the same day as"
  later     | "after"
}

fn order_of(a: Day, b: Day) -> Order {
  if a < b { :earlier } else if a > b { :later } else { :same_day }
}

pub data WorkingTime { shorter: List<Text> = [], not_compared: List<Text> = [] }

pub fn working_time(course: Course, previous: Term, term: Term) -> WorkingTime {
  names = term.deadlines(course).map(deadline => deadline.name)
  var found = WorkingTime { not_compared: names.filter(name => not previous.dates.has(name)) }
  in_old_order = shifts(course, previous, term)
  in_new_order = in_old_order.sorted_by(shift => shift.now)
  for shift in in_old_order {
    own_start = own_work_start(course, previous, shift)
    start = (copy own_start) else name_or_term_start(prior_now(in_new_order, shift))
    old_start = previous.lookup(
      own_start else name_or_term_start(prior_before(in_old_order, shift))
    ) else {
      found.not_compared.push(shift.name)
      continue
    }

    new_start = term.lookup(start) else panic("every mark has a date in the new term")
    had = previous.calendar.working_days(old_start.last, shift.was)
    has = term.calendar.working_days(new_start.last, shift.now)
    if has < had {
      amount = has.with_noun("working day", "working days")
      date = day_text(new_start.last, :short)
      since = if start.name() is some(name) { "{name} ({date})" } else { date }
      found.shorter.push("{shift.name}: {amount} after {since}, down from {had}")
    }
  }

  found
}

// What the deadline's mark says or implies that its work starts from. This is chosen in the
// previous term alone, so that both terms measure from the same thing.
fn own_work_start(course: Course, previous: Term, shift: Shift) -> Phrase? {
  mark = course.definition(shift.name)
  if mark.assigned is some(assigned) { return assigned }

  anchor = mark.timing.phrase.start.anchor
  date = try previous.dates.get(anchor)
  if course.definitions.has(anchor) and date.last < shift.was {
    Phrase.of_name(anchor)
  } else {
    none
  }
}

// The deadline that came before this one in the previous term.
fn prior_before(in_old_order: [Shift], shift: Shift) -> Text? {
  (try in_old_order.last_where(other => other.was < shift.was)).name
}

// The deadline that comes before it now, or has caught up with it.
fn prior_now(in_new_order: [Shift], shift: Shift) -> Text? {
  (try in_new_order.last_where(other => (other.now, other.was) < (shift.now, shift.was))).name
}

fn name_or_term_start(name: Text?) -> Phrase {
  if name is some(deadline) { return Phrase.of_name(deadline) }
  start_of_term = Route { anchor: term_name, steps: [:nth(1, :any_day)] }
  Phrase { start: start_of_term, end: start_of_term }
}
