// The deadlines that a calendar's due lines set, in place of their phrases.
import ./calendar_file { CalendarFile, DueLine }
import ./course { Course }
import ./days { Day }
import ./dependencies { Event, Events, depends_on, is_circular }
import ./handout { Mark }
import ./phrase { term_name }
import ./remark { Remark }
import ./schedule
import ./timing { Dates, Timing, is_settled }

// Where each of them lands, before any move.
pub type SetDays = Map<Text, Day>

pub fn stray_due_lines(course: Course, due_lines: Map<Text, DueLine>) -> List<Remark> {
  claim every name, line in due_lines {
    course.is_deadline(name) or result.any(remark => remark.place == line.place)
  }

  due_lines.filter_map((name, line) => if course.is_deadline(name) {
    none
  } else {
    some(Remark { place: line.place, message: "\"{name}\" isn't the name of a deadline" })
  })
}

// A due line can't give a date to a deadline that's in a circle, or depends on one.
pub fn set_days_of(course: Course, marked: Events, due_lines: Map<Text, DueLine>) -> SetDays {
  claim every name, day in result { due_lines.get(name)?.day == day and course.is_deadline(name) }
  claim if schedule.circles(marked).is_empty() {
    every name, line in due_lines { not course.is_deadline(name) or result.get(name) == line.day }
  }

  claim every names: List<Text> {
    if is_circular(marked, names) {
      every name in names { not result.has(name) }
    }
  }

  var set_days = Map<Text, Day>()
  if due_lines.is_empty() { return set_days }

  entangled = dependencies.entangled(marked)
  for name, line in due_lines {
    if course.is_deadline(name) and not entangled.has(name) { set_days[name] = line.day }
  }

  set_days
}

// What a mark says, unless it defines a deadline that's set. Both dating the events and filling in
// their marks go by this, so they can't disagree.
pub fn timing_of(mark: Mark, set_days: SetDays) -> Timing {
  if mark.defines is some(name) and set_days.get(name) is some(day) {
    mark.timing.set_on(day)
  } else {
    mark.timing
  }
}

pub fn with_set_days(take events: Events, course: Course, set_days: SetDays) -> Events {
  claim every name: Text {
    if (old events).has(name)
        and set_days.get(name) is some(day)
        and course.definitions.get(name) is some(mark) {
      result.get(name) == Event.timed(mark.timing.set_on(day))
    } else {
      result.get(name) == (old events).get(name)
    }
  }

  // A circle with no set deadline in it is still a circle.
  claim every names: List<Text> {
    if is_circular(old events, names) and every name in names { not set_days.has(name) } {
      is_circular(result, names)
    }
  }

  spec marked = events
  for name, _ in set_days {
    if events.has(name) {
      events[name] = :timed(timing_of(course.definition(name), set_days))
    }
  }

  prove every name: Text {
    every other: Text {
      set_days.has(name) or depends_on(marked, name, other) == depends_on(events, name, other)
    }
  }

  events
}

// If each set deadline has the date that `timing_of` gives it, that's its line's day, once moved.
pub proof fn are_settled(course: Course, source: CalendarFile, set_days: SetDays, dates: Dates) {
  require every name, _ in set_days { course.definitions.get(name)?.timing.is_deadline == true }
  require every name, span in source.periods { dates.get(name) == span }
  require every name, mark in course.definitions {
    source.periods.has(name)
      or if timing_of(mark, set_days).outcome(source.calendar, dates) is some(:dated(date)) {
        dates.get(name) == date
      } else {
        not dates.has(name)
      }
  }

  claim every name, day in set_days {
    if source.periods.has(term_name)
        and not source.periods.has(name)
        and course.definitions.get(name) is some(mark) {
      is_settled(source.calendar, day, mark.timing.if_closed, dates.get(name))
    }
  } by {
    // The phrase of a set deadline always lands on its day, so only the move is left.
    timing.set_deadline_is_settled(
      course.definition(name).timing,
      day,
      source.calendar,
      dates,
      dates.get(name),
    )
  }
}
