// Finds dates in one term that are valid, but that the instructor may not want.
import ./calendar { Calendar }
import ./calendar_file { DatedLine }
import ./course { Course }
import ./days { Day, Span }
import ./phrase { Phrase, Route }
import ./remark { Remark }
import ./term { Deadline, Term }
import ./wording

pub type PileSize = Int where it >= 2
pub type Window = Int where it >= 1

// A pile-up is `size` deadlines in `days` days running.
pub data PileRule { size: PileSize, days: Window }

pub fn pile_ups(course: Course, term: Term, rule: PileRule) -> List<Text> {
  // However many deadlines are too close together, one line of the report has them all.
  spec all = term.deadlines(course)
  claim every last in 0..all.size {
    every first in 0..last {
      if last - first + 1 >= rule.size and all[last].due - all[first].due + 1 <= rule.days {
        any pile in piles(due_days(all), rule) {
          pile.first <= first and last <= pile.last and result.has(pile_text(all, pile))
        }
      }
    }
  }

  deadlines = term.deadlines(course)
  piles(due_days(deadlines), rule).map(pile => pile_text(deadlines, pile))
}

fn due_days(deadlines: [Deadline]) -> List<Day> { deadlines.map(deadline => deadline.due) }

fn pile_text(deadlines: [Deadline], pile: Pile) -> Text {
  when =
    wording.span_text(Span { first: deadlines[pile.first].due, last: deadlines[pile.last].due })
  members = deadlines[pile.first..pile.last + 1].map(
    each => "{each.name} ({wording.day_text(each.due, :short)})"
  )
  "{when}: {members.join(", ")}"
}

// Positions in a list of deadlines, including both.
data Pile { first: Int, last: Int }

// Takes days in order. Piles that share a deadline are joined, so that none is reported twice.
fn piles(due: [Day], rule: PileRule) -> List<Pile> {
  proved require every j in 0..due.size {
    every i in 0..j { due[i] <= due[j] }
  }

  claim every last in 0..due.size {
    every first in 0..last { is_reported(due, rule, first, last, result) }
  }

  // A pile holds no deadline that isn't crowded.
  claim every pile in result {
    every at in pile.first..pile.last + 1 { is_in_a_crowd(due, rule, at) }
  }

  var found = List<Pile>()
  for last, day in due {
    invariant every pile in found { pile.first <= last - rule.size and pile.last < last }
    invariant every at in 0..found.size - 1 { found[at].last < last - 1 }

    first = last + 1 - rule.size
    if first < 0 or day - due[first] >= rule.days { continue }

    if found.last() is some(latest) and latest.last >= first {
      found[found.size - 1].last = last
    } else {
      found.push(Pile { first, last })
    }
  }

  found
}

spec fn is_crowded(due: [Day], rule: PileRule, first: Int, last: Int) -> Bool {
  0 <= first
    and first + rule.size - 1 <= last < due.size
    and due[last] - due[first] + 1 <= rule.days
}

// If this run of deadlines is too close together, one pile holds all of it.
spec fn is_reported(due: [Day], rule: PileRule, first: Int, last: Int, found: [Pile]) -> Bool {
  not is_crowded(due, rule, first, last)
    or any pile in found { pile.first <= first and last <= pile.last }
}

spec fn is_in_a_crowd(due: [Day], rule: PileRule, at: Int) -> Bool {
  any last in 0..due.size {
    last - rule.size < at <= last and is_crowded(due, rule, last + 1 - rule.size, last)
  }
}

// Likely slips, a kind at a time. None of them stops a run.
pub fn worth_a_look(course: Course, term: Term) -> List<Text> {
  odd_dates(course, term)
    + wrong_years(term)
    + idle_cancellations(term)
    + weekdays_outside_term(course, term)
    + due_before_assigned(course, term)
}

// Dates that fell on a closed day by chance, and deadlines before or after the whole calendar.
fn odd_dates(course: Course, term: Term) -> List<Text> {
  var found = List<Text>()
  for each in course.handouts {
    for mark in each.marks_in_use(term.placement.dropped) {
      timing = term.timing_of(mark)
      if timing.if_closed is none
          and term.lookup(timing.phrase) is some(date)
          and date.is_one_day()
          and is_closed_by_chance(term, timing.phrase.start, date.first) {
        found.push("{mark.place}: {wording.span_text(date)} is a closed day")
      }
    }
  }

  for deadline in term.deadlines(course) {
    if term.periods.all((_, period) => deadline.due < period.first)
        or term.periods.all((_, period) => deadline.due > period.last) {
      place = course.definition(deadline.name).place
      found.push(
        "{place}: {deadline.name} is due {wording.day_text(deadline.due)}, outside the term"
      )
    }
  }

  found
}

// "Saturday of week 3" and "start of the break" are closed on purpose.
fn is_closed_by_chance(term: Term, route: Route, day: Day) -> Bool {
  calendar = term.calendar
  last_step = route.steps.last() else return false
  match last_step {
    :after(_, :any_day) | :before(_, :any_day) => not calendar.is_open(day)
    :nth(_, :any_day) | :nth_last(_, :any_day) => calendar.is_holiday(day)
      and calendar.nth(1, :working_day, counted_in(term, route)) is not none
    :after(_, kind) | :before(_, kind) | :nth(_, kind) | :nth_last(_, kind) =>
      kind is :weekday(_) and calendar.is_holiday(day)
    :nth_week(_) | :whole_week | :on(_) => false
  }
}

// The range that the route's last step starts from, as week 2 is in "start of week 2".
fn counted_in(term: Term, route: Route) -> Span {
  rest = Route { ..route, steps: route.steps[..route.steps.size - 1] }
  term.lookup(Phrase { start: rest, end: rest }) else panic("a route with a date has one all along")
}

// Dates that are further than this from the term may have the wrong year.
const near_days = 60

// So may one end of a range with more days than this.
const year_days = 366

fn wrong_years(term: Term) -> List<Text> {
  term.dated_lines.filter_map(
    line => some("{line.place}: {try doubt_of_year(line, term.calendar.term)}")
  )
}

fn doubt_of_year(line: DatedLine, term: Span) -> Str? {
  Span { first, last } = line.span
  is_far = last < term.first - near_days or first > term.last + near_days
  match line.kind {
    :closed if is_far => "this closed date is far from the term"
    :period if is_far => "this period is far from the term"
    else => if last - first + 1 > year_days { "this range is longer than a year" } else { none }
  }
}

fn idle_cancellations(term: Term) -> List<Text> {
  term.dated_lines
    .filter(line => line.kind is :no_class and not has_usual_class_day(term.calendar, line.span))
    .map(line => "{line.place}: this cancels no class")
}

// A day that's closed as well still counts.
fn has_usual_class_day(calendar: Calendar, span: Span) -> Bool {
  any day in max(span.first, calendar.term.first)..min(span.last, calendar.term.last) + 1 {
    calendar.meets_on.has(days.weekday_of(day))
  }
}

// A week is seven days, even if the term starts or ends partway through it.
fn weekdays_outside_term(course: Course, term: Term) -> List<Text> {
  var found = List<Remark>()
  for each in course.handouts {
    for mark in each.marks_in_use(term.placement.dropped) {
      if not mark.timing.is_deadline
          and mark.timing.phrase.is_weekday_of_term_week()
          and mark.timing.outcome(term.calendar, term.dates) is some(:dated(date))
          and not term.calendar.term.has(date.first) {
        message = "{wording.span_text(date)} is outside the term"
        found.push(Remark { place: mark.place, message })
      }
    }
  }

  remark.by_place(found).map(each => "{each}")
}

fn due_before_assigned(course: Course, term: Term) -> List<Text> {
  var found = List<Remark>()
  for name, mark in course.definitions {
    assigned = mark.assigned else continue
    due = term.event_date(name).last
    if term.lookup(assigned) is some(start) and due < start.first {
      message = "{name} is due {wording.day_text(due)}, before it's assigned"
      found.push(Remark { place: mark.place, message })
    }
  }

  remark.by_place(found).map(each => "{each}")
}
