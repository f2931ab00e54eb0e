// Finds dates in one term that are valid, but that the instructor may not want.
import ./calendar { Calendar }
import ./calendar_file { DatedLine }
import ./course { Course }
import ./days { Day, Span }
import ./handout { Mark }
import ./phrase { Phrase, Route }
import ./remark { Remark }
import ./term { Term }
import ./wording

// Likely slips, a kind at a time. None of them stops a run.
pub fn lines(course: Course, term: Term) -> List<Text> {
  marks = course.marks_in_use(term.placement.dropped)
  found = closed_days(marks, term)
    + deadlines_outside_term(course, term)
    + wrong_years(term)
    + idle_cancellations(term)
    + weekdays_outside_term(marks, term)
    + due_before_assigned(course, term)
  found.map(each => "{each}")
}

// Dates that fell on a closed day by chance. A deadline that did so has already stopped the run.
fn closed_days(marks: [read Mark], term: Term) -> List<Remark> {
  var found = List<Remark>()
  for mark in marks {
    timing = mark.timing
    if not timing.is_deadline
        and timing.if_closed is none
        and timing.outcome(term.calendar, term.dates) is some(:dated(date))
        and date.is_one_day()
        and is_closed_by_chance(term, timing.phrase.start, date.first) {
      message = "{wording.span_text(date)} is a closed day"
      found.push(Remark { place: mark.place, message })
    }
  }

  found
}

// "Saturday of week 3" and "start of the break" are closed on purpose.
fn is_closed_by_chance(term: Term, route: Route, day: Day) -> Bool {
  calendar = term.calendar
  last_step = route.steps.last() else return false
  match last_step {
    :after(_, :any_day) | :before(_, :any_day) => not calendar.is_open(day)
    :nth(_, :any_day) | :nth_last(_, :any_day) => calendar.is_holiday(day)
      and calendar.nth(1, :working_day, counted_in(term, route)) is not none
    :after(_, kind) | :before(_, kind) | :nth(_, kind) | :nth_last(_, kind) =>
      kind is :weekday(_) and calendar.is_holiday(day)
    :nth_week(_) | :whole_week | :on(_) => false
  }
}

// The range that the route's last step starts from, as week 2 is in "start of week 2".
fn counted_in(term: Term, route: Route) -> Span {
  rest = Route { ..route, steps: route.steps[..route.steps.size - 1] }
  term.lookup(Phrase { start: rest, end: rest }) else panic("a route with a date has one all along")
}

// The calendar's other named dates, such as finals, count as part of the term here.
fn deadlines_outside_term(course: Course, term: Term) -> List<Remark> {
  var found = List<Remark>()
  for deadline in term.deadlines(course) {
    if term.periods.all((_, period) => deadline.due < period.first)
        or term.periods.all((_, period) => deadline.due > period.last) {
      message = "{deadline.name} is due {wording.day_text(deadline.due)}, outside the term"
      found.push(Remark { place: course.definition(deadline.name).place, message })
    }
  }

  found
}

// Dates that are further than this from the term may have the wrong year.
const near_days = 60

// So may one end of a range with more days than this.
const year_days = 366

fn wrong_years(term: Term) -> List<Remark> {
  term.dated_lines.filter_map(line => some(Remark {
    place: line.place,
    message: try doubt_of_year(line, term.calendar.term),
  }))
}

fn doubt_of_year(line: DatedLine, term: Span) -> Str? {
  Span { first, last } = line.span
  is_far = last < term.first - near_days or first > term.last + near_days
  match line.kind {
    :closed if is_far => "this closed date is far from the term"
    :period if is_far => "this period is far from the term"
    else => if last - first + 1 > year_days { "this range is longer than a year" } else { none }
  }
}

fn idle_cancellations(term: Term) -> List<Remark> {
  term.dated_lines
    .filter(line => line.kind is :no_class and not has_usual_class_day(term.calendar, line.span))
    .map(line => Remark { place: line.place, message: "this cancels no class" })
}

// A day that's closed as well still counts.
fn has_usual_class_day(calendar: Calendar, span: Span) -> Bool {
  any day in max(span.first, calendar.term.first)..min(span.last, calendar.term.last) + 1 {
    calendar.meets_on.has(days.weekday_of(day))
  }
}

// A week is seven days, even if the term starts or ends partway through it.
fn weekdays_outside_term(marks: [read Mark], term: Term) -> List<Remark> {
  var found = List<Remark>()
  for mark in marks {
    if not mark.timing.is_deadline
        and mark.timing.phrase.is_weekday_of_term_week()
        and mark.timing.outcome(term.calendar, term.dates) is some(:dated(date))
        and not term.calendar.term.has(date.first) {
      message = "{wording.span_text(date)} is outside the term"
      found.push(Remark { place: mark.place, message })
    }
  }

  remark.by_place(found)
}

fn due_before_assigned(course: Course, term: Term) -> List<Remark> {
  var found = List<Remark>()
  for name, mark in course.definitions {
    assigned = mark.assigned else continue
    due = term.event_date(name).last
    if term.lookup(assigned) is some(start) and due < start.first {
      message = "{name} is due {wording.day_text(due)}, before it's assigned"
      found.push(Remark { place: mark.place, message })
    }
  }

  remark.by_place(found)
}
