// A course laid onto one calendar.
import ./calendar { Calendar }
import ./calendar_file { CalendarFile, DatedLine }
import ./course { Course }
import ./days { Day, Span }
import ./dependencies { Circle, Event, Events }
import ./handout { Mark }
import ./phrase { Phrase, term_name }
import ./placement { Placement, is_complete, keeps_held }
import ./plan { Plan }
import ./remark { Remark }
import ./schedule
import ./set_deadlines { SetDays, set_days_of, stray_due_lines, with_set_days }
import ./timing { Dates, Timing, is_settled }
import ./wording

pub data Term {
  calendar: Calendar,
  periods: Dates,  // the calendar's named dates
  titles: Map<Text, Text>,
  dated_lines: List<DatedLine>,
  set_days: SetDays,
  dates: Dates,
  placement: Placement,  // empty if there's no plan, or its lessons don't fit
  // circles, names that the calendar has taken, stray due lines, and a plan that doesn't fit
  conflicts: List<Remark>,
}

// This can't fail, because the previous term is worth comparing with even if it lacks some dates.
pub fn Term.new(course: Course, source: CalendarFile) -> Term {
  claim result.calendar == source.calendar
  claim every name, span in source.periods { result.dates.get(name) == span }
  claim every name, _ in result.dates { source.periods.has(name) or course.events.has(name) }

  // An event has the date that its mark gives from the final dates, whenever it gives one.
  claim every name, mark in course.definitions {
    if source.periods.has(name) {
      not result.conflicts.is_empty()
    } else if result.timing_of(mark).outcome(source.calendar, result.dates) is some(:dated(date)) {
      result.dates.get(name) == date
    } else {
      not result.dates.has(name)
    }
  }

  // Only this calendar's due lines set anything, and each only the deadline that it names.
  claim every name, day in result.set_days {
    source.due_lines.get(name)?.day == day
      and course.definitions.get(name)?.timing.is_deadline == true
  }

  claim every name, line in source.due_lines {
    if course.definitions.get(name) is some(mark) and mark.timing.is_deadline {
      result.set_days.get(name) == line.day
        or not schedule.circles(events_of(course, source.periods)).is_empty()
    } else {
      result.conflicts.any(conflict => conflict.place == line.place)
    }
  }

  // A set deadline owes nothing to its phrase.
  claim every name, day in result.set_days {
    if source.periods.has(term_name)
        and not source.periods.has(name)
        and course.definitions.get(name) is some(mark) {
      is_settled(source.calendar, day, mark.timing.if_closed, result.dates.get(name))
    }
  }

  claim schedule.no_circle_is_dated(events_of(course, source.periods), result.dates)
  claim every circle in schedule.circles(events_of(course, source.periods)) {
    result.conflicts.has(circle_remark(course, circle))
  }

  claim if result.conflicts.is_empty() and course.plan is some(plan) { result.fits(plan) }

  marked = events_of(course, source.periods)
  var conflicts = taken_names(course, source.periods)
    + schedule.circles(marked).map(circle => circle_remark(course, circle))
    + stray_due_lines(course, source.due_lines)
  set_days = set_days_of(course, marked, source.due_lines)
  events = with_set_days(marked, course, set_days)
  (dates, placed) = date_events(course, source, events, edit conflicts)
  proof set_deadlines.are_settled(course, source, set_days, dates)

  Term {
    calendar: source.calendar,
    periods: source.periods,
    titles: source.titles,
    dated_lines: source.dated_lines,
    set_days,
    dates,
    placement: placed,
    conflicts,
  }
}

fn taken_names(course: Course, periods: Dates) -> List<Remark> {
  claim every name, _ in course.events { not periods.has(name) or not result.is_empty() }

  course.events.filter_map((name, place) => if periods.has(name) {
    some(Remark { place, message: "\"{name}\" is already defined in the calendar" })
  } else {
    none
  })
}

// Held lessons need their dates before the others can flow, and other events may wait for those.
fn date_events(
  course: Course,
  source: CalendarFile,
  events: Events,
  edit conflicts: List<Remark>,
) -> (Dates, Placement) {
  proved require every name: Text {
    match events.get(name) {
      none => source.periods.has(name) or not course.events.has(name)
      some(:timed(_)) => not source.periods.has(name) and course.definitions.has(name)
      some(:flowing(held)) => not source.periods.has(name)
        and not course.definitions.has(name)
        and held == course.held_lessons()
    }
  }

  claim (old conflicts).is_prefix_of(conflicts)
  claim every name, span in source.periods { result.0.get(name) == span }
  claim every name, _ in result.0 { source.periods.has(name) or course.events.has(name) }
  claim schedule.are_as_defined(source.calendar, events, result.0)
  claim schedule.miss_no_date(source.calendar, events, result.0)
  claim schedule.no_circle_is_dated(events, result.0)
  claim if conflicts.is_empty()
      and course.plan is some(plan)
      and every name, _ in course.events { not source.periods.has(name) } {
    lessons_fit(plan, source.calendar, result.1, result.0)
  }

  dates = schedule.resolve(source.calendar, source.periods, events)
  plan = course.plan else return (dates, Placement {})
  placed = place_lessons(plan, source.calendar, dates, edit conflicts)
  (schedule.resolve_with_lessons(source.calendar, dates, events, placed.lessons), placed)
}

// If the lessons don't fit, this places none, and adds the reasons to the conflicts.
fn place_lessons(
  plan: Plan,
  calendar: Calendar,
  dates: Dates,
  edit conflicts: List<Remark>,
) -> Placement {
  claim (old conflicts).is_prefix_of(conflicts)
  claim if conflicts.is_empty() or not result.lessons.is_empty() {
    is_complete(plan, calendar, result) and keeps_held(plan, dates, result.lessons)
  }

  claim if conflicts.is_empty() { result.spare.is_empty() or plan.spare is not none }

  placed = placement.place(plan, calendar, dates) catch misfit {
    conflicts.append(misfit.remarks)
    return Placement {}
  }

  if placed.lack_of_rows(plan) is some(mistake) { conflicts.push(mistake) }
  placed
}

// The events whose names the calendar hasn't taken.
fn events_of(course: Course, periods: Dates) -> Events {
  claim every name: Text {
    match result.get(name) {
      none => periods.has(name) or not course.events.has(name)
      some(:timed(timing)) =>
        not periods.has(name) and course.definitions.get(name)?.timing == timing
      some(:flowing(held)) =>
        not periods.has(name) and not course.definitions.has(name) and held == course.held_lessons()
    }
  }

  held = Frozen.of(course.held_lessons())
  var events: Events = Map()
  for name, _ in course.events {
    if periods.has(name) { continue }
    events[name] = match course.definitions.get(name) {
      some(mark) => :timed(mark.timing)
      none => :flowing(held)
    }
  }

  events
}

fn circle_remark(course: Course, circle: Circle) -> Remark {
  Remark {
    place: course.place_of(circle[0]),
    message: "circular definition: {circle.join(" -> ")}",
  }
}

pub spec fn Term.fits(self, plan: Plan) -> Bool { lessons_fit(plan, @calendar, @placement, @dates) }

// Every meeting has a row to write, and a lesson's meeting is the date that its name has.
spec fn lessons_fit(plan: Plan, calendar: Calendar, placed: Placement, dates: Dates) -> Bool {
  is_complete(plan, calendar, placed)
    and (placed.spare.is_empty() or plan.spare is not none)
    and (every day, name in placed.lessons { dates.get(name) == Span.of_day(day) })
    and every name in placed.dropped { not dates.has(name) }
}

// What a mark says, unless it defines a deadline that this term's calendar sets.
pub fn Term.timing_of(self, mark: Mark) -> Timing {
  claim result.if_closed == mark.timing.if_closed and result.is_deadline == mark.timing.is_deadline
  claim result == mark.timing or (mark.defines is some(name) and @set_days.has(name))

  set_deadlines.timing_of(mark, @set_days)
}

// Only for a term in which every mark has been found to have a date.
pub fn Term.event_date(self, name: Str) -> Span {
  @dates.get(name) else panic("every event but a dropped lesson has a date")
}

pub data Deadline { name: Text, due: Day }

pub spec fn Term.is_due(self, course: Course, name: Text, day: Day) -> Bool {
  course.definitions.get(name) is some(mark)
    and mark.timing.is_deadline
    and @dates.get(name) is some(date)
    and date.last == day
}

// The deadlines that have a date, earliest first.
pub fn Term.deadlines(self, course: Course) -> List<Deadline> {
  claim every deadline: Deadline {
    result.has(deadline) == @is_due(course, deadline.name, deadline.due)
  }

  claim every j in 0..result.size {
    every i in 0..j {
      result[i].due <= result[j].due and result[i].name != result[j].name
    }
  }

  var found = List<Deadline>()
  for name, mark in course.definitions {
    invariant every deadline: Deadline {
      found.has(deadline)
        == (@is_due(course, deadline.name, deadline.due) and not _rest.has(deadline.name))
    }

    invariant found.all_distinct(deadline => deadline.name)

    if mark.timing.is_deadline and @dates.get(name) is some(date) {
      found.push(Deadline { name, due: date.last })
    }
  }

  found.sorted_by(deadline => deadline.due)
}

// Where a phrase lands, without moving off a closed day.
pub fn Term.lookup(self, phrase: Phrase) -> Span? {
  claim if @dates.get(phrase.start.anchor) is some(start)
      and @dates.get(phrase.end.anchor) is some(end)
      and phrase.evaluate(@calendar, start, end) is :dated(landed) {
    result == landed
  } else {
    result is none
  }

  outcome = Timing { phrase }.outcome(@calendar, @dates)
  if outcome is some(:dated(date)) { date } else { none }
}

pub data Unresolved { message: Text }

pub fn Term.date_of(self, timing: Timing) -> Span {
  message = match timing.outcome(@calendar, @dates) {
    some(:dated(date)) => return date
    some(:no_such_day) => "this calendar has no such date"
    some(:backwards(first, last)) =>
      "this range runs backwards, from {wording.day_text(first)} to {wording.day_text(last)}"
    some(:several_days(span)) => "this has to be a single day, but it's {wording.span_text(span)}"
    some(:closed(day)) => "this deadline lands on {wording.day_text(day)}, which is closed. "
      + `Add "earlier if closed", "later if closed" or "stay if closed"`
    none => {
      undated = timing.phrase.anchors().filter(name => not @dates.has(name))
      "this depends on \"{undated[0]}\", which has no date"
    }
  }

  fail Unresolved { message }
}
