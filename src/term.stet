// A course laid onto one calendar.
import ./calendar { Calendar }
import ./calendar_file { CalendarFile }
import ./course { Course }
import ./days { Day, Span }
import ./dependencies { Events }
import ./phrase { Phrase }
import ./remark { Remark }
import ./schedule
import ./timing { Dates, Timing }
import ./wording

pub data Term {
  calendar: Calendar,
  periods: List<Span>,
  titles: Map<Text, Text>,
  dates: Dates,
  conflicts: List<Remark>,  // circles, and events with a name that the calendar has taken
}

// This can't fail, because the previous term is worth comparing with even if it lacks some dates.
pub fn Term.new(course: Course, source: CalendarFile) -> Term {
  var events: Events = Map(), conflicts = List<Remark>()
  for name, mark in course.definitions {
    if source.periods.has(name) {
      message = "\"{name}\" is already defined in the calendar"
      conflicts.push(Remark { place: mark.place, message })
    } else {
      events[name] = mark.timing
    }
  }

  for circle in schedule.circles(events) {
    mark = course.definition(circle[0])
    conflicts.push(Remark {
      place: mark.place,
      message: "circular definition: {circle.join(" -> ")}",
    })
  }

  dates = schedule.resolve(source.calendar, source.periods, events)
  Term {
    calendar: source.calendar,
    periods: source.periods.values(),
    titles: source.titles,
    dates,
    conflicts,
  }
}

// Only for a term in which every mark has been found to have a date.
pub fn Term.event_date(self, name: Str) -> Span {
  @dates.get(name) else panic("every event has a date")
}

pub data Deadline { name: Text, due: Day }

// The deadlines that have a date, earliest first.
pub fn Term.deadlines(self, course: Course) -> List<Deadline> {
  var found = List<Deadline>()
  for name, mark in course.definitions {
    if mark.timing.is_deadline and @dates.get(name) is some(date) {
      found.push(Deadline { name, due: date.last })
    }
  }

  found.sorted_by(deadline => deadline.due)
}

// Where a phrase lands, without moving off a closed day.
pub fn Term.lookup(self, phrase: Phrase) -> Span? {
  outcome = Timing { phrase }.outcome(@calendar, @dates)
  if outcome is some(:dated(date)) { date } else { none }
}

pub data Unresolved { message: Text }

pub fn Term.date_of(self, timing: Timing) -> Span {
  message = match timing.outcome(@calendar, @dates) {
    some(:dated(date)) => return date
    some(:no_such_day) => "this calendar has no such date"
    some(:backwards(first, last)) =>
      "this range runs backwards, from {wording.day_text(first)} to {wording.day_text(last)}"
    some(:several_days(span)) => "this has to be a single day, but it's {wording.span_text(span)}"
    some(:closed(day)) => "this deadline lands on {wording.day_text(day)}, which is closed. "
      + `Add "earlier if closed", "later if closed" or "stay if closed"`
    none => {
      undated = timing.phrase.anchors().filter(name => not @dates.has(name))
      "this depends on \"{undated[0]}\", which has no date"
    }
  }

  fail Unresolved { message }
}
