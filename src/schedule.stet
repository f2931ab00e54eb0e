// Gives dates to named events that depend on one another.
import ./calendar { Calendar }
import ./days { Day, Span }
import ./dependencies {
  Circle, Events, depends_on, is_circle, is_circular, is_named, misses_no_circle,
}
import ./phrase { Outcome }
import ./timing { Dates }

// Returns the dates that are known already, and that of each timed event that can have one.
pub fn resolve(calendar: Calendar, known: Dates, events: Events) -> Dates {
  proved require no_circle_is_dated(events, known) and are_as_defined(calendar, events, known)
  claim every name, span in known { result.get(name) == span }
  claim every name, _ in result { known.has(name) or events.get(name) is some(:timed(_)) }
  claim are_as_defined(calendar, events, result) and miss_no_date(calendar, events, result)
  claim no_circle_is_dated(events, result)

  var dates = copy known
  sorted = dependencies.sort(events)
  prove every name: Text {
    if is_named(sorted.circles, name) {
      any other: Text {
        depends_on(events, name, other) and is_named(sorted.circles, other)
      }
    }
  } by {
    dependencies.circles_are_closed(events, sorted.circles, name)
  }

  prove every circle in sorted.circles {
    every name in circle { not known.has(name) }
  } by {
    dependencies.circle_is_circular(events, circle)
  }

  for at in 0..sorted.order.size {
    invariant every name, span in known { dates.get(name) == span }
    invariant every name, _ in dates { known.has(name) or events.get(name) is some(:timed(_)) }
    invariant are_as_defined(calendar, events, dates)
    invariant no_circle_is_dated(events, dates)
    invariant every name, _ in dates { not is_named(sorted.circles, name) }
    invariant every name, event in events {
      if sorted.order.position(name) is some(done)
          and done < at
          and event is :timed(timing)
          and timing.outcome(calendar, dates) is some(:dated(_)) {
        dates.has(name)
      }
    }

    next = sorted.order.key_at(at)
    prove every name, event in events {
      if event is :timed(timing) {
        depends_on(events, name, timing.phrase.start.anchor)
          and depends_on(events, name, timing.phrase.end.anchor)
      }
    }

    if events.get(next) is some(:timed(definition))
        and not dates.has(next)
        and definition.outcome(calendar, dates) is some(:dated(found)) {
      dates[next] = found
    }
  }

  dates
}

// Gives each lesson its day, unless it has a date already, and then dates what depends on them.
pub fn resolve_with_lessons(
  calendar: Calendar,
  known: Dates,
  events: Events,
  lessons: Map<Day, Text>,
) -> Dates {
  proved require no_circle_is_dated(events, known) and are_as_defined(calendar, events, known)
  proved require every _, name in lessons {
    known.has(name)
      or (events.get(name) is some(:flowing(held)) and held.all(each => known.has(each)))
  }

  claim every name, span in known { result.get(name) == span }
  claim every _, name in lessons { result.has(name) }
  claim every name, span in result {
    known.has(name)
      or events.get(name) is some(:timed(_))
      or (span.is_one_day() and lessons.get(span.first) == name)
  }

  claim are_as_defined(calendar, events, result) and miss_no_date(calendar, events, result)
  claim no_circle_is_dated(events, result)

  var dates = copy known
  for day, name in lessons {
    invariant every other, span in known { dates.get(other) == span }

    if not dates.has(name) { dates[name] = Span.of_day(day) }
  }

  // A lesson that got its date here depends only on names that had theirs, so it's in no circle.
  prove every name, _ in dates {
    known.has(name) or every other: Text { not depends_on(events, name, other) or known.has(other) }
  }

  resolve(calendar, dates, events)
}

// Each date is what its definition gives, from the final dates of what it depends on.
pub spec fn are_as_defined(calendar: Calendar, events: Events, dates: Dates) -> Bool {
  every name, event in events {
    if event is :timed(timing) and dates.get(name) is some(date) {
      timing.outcome(calendar, dates) == some(Outcome.dated(date))
    }
  }
}

// No event goes without a date if its definition gives one.
pub spec fn miss_no_date(calendar: Calendar, events: Events, dates: Dates) -> Bool {
  every name, event in events {
    if event is :timed(timing) and timing.outcome(calendar, dates) is some(:dated(_)) {
      dates.has(name)
    }
  }
}

pub spec fn no_circle_is_dated(events: Events, dates: Dates) -> Bool {
  every names: List<Text> {
    if is_circular(events, names) {
      every name in names { not dates.has(name) }
    }
  }
}

// Each circle starts at the event that's defined first.
pub fn circles(events: Events) -> List<Circle> {
  claim every circle in result { is_circle(events, circle) }
  claim misses_no_circle(events, result)

  dependencies.sort(events).circles.map(circle => from_first_defined(events, circle))
}

fn from_first_defined(events: Events, circle: Circle) -> Circle {
  claim if is_circle(events, circle) {
    is_circle(events, result) and every name in circle { result.has(name) }
  }

  at = circle.find_min_by(name => events.position(name) else panic("a circle is made of events"))
    else panic("a circle has an event")
  (copy circle[at..]) + circle[1..at + 1]
}
