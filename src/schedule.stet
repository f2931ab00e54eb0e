// Gives dates to named events that depend on one another.
import ./calendar { Calendar }
import ./dependencies { Circle, Events, is_circle, is_circular, is_named, misses_no_circle }
import ./phrase { Outcome }
import ./timing { Dates, Timing }

// Returns the calendar's own periods, and the date of each event that can have one.
pub fn resolve(calendar: Calendar, periods: Dates, events: Events) -> Dates {
  require every name, _ in events { not periods.has(name) }
  claim every name, span in periods { result.get(name) == span }
  claim every name, _ in result { periods.has(name) or events.has(name) }

  // Each date is what its definition gives, from the final dates of what it depends on.
  claim every name, timing in events {
    if result.get(name) is some(date) {
      timing.outcome(calendar, result) == some(Outcome.dated(date))
    }
  }

  // No event goes without a date if its definition gives one.
  claim every name, timing in events {
    if timing.outcome(calendar, result) is some(:dated(_)) { result.has(name) }
  }

  claim no_circle_is_dated(events, result)

  var dates = copy periods
  sorted = dependencies.sort(events)
  prove every name: Text {
    if is_named(sorted.circles, name) {
      events.get(name) is some(timing)
        and (is_named(sorted.circles, timing.phrase.start.anchor)
          or is_named(sorted.circles, timing.phrase.end.anchor))
    }
  } by {
    dependencies.circles_are_closed(events, sorted.circles, name)
  }

  for at in 0..sorted.order.size {
    invariant every name, span in periods { dates.get(name) == span }
    invariant every name, _ in dates { periods.has(name) or events.has(name) }
    invariant every name, timing in events {
      if dates.get(name) is some(date) {
        timing.outcome(calendar, dates) == some(Outcome.dated(date))
      }
    }

    invariant no_circle_is_dated(events, dates)
    invariant every name, _ in dates { not is_named(sorted.circles, name) }
    invariant every name, timing in events {
      if sorted.order.position(name) is some(done)
          and done < at
          and timing.outcome(calendar, dates) is some(:dated(_)) {
        dates.has(name)
      }
    }

    next = sorted.order.key_at(at)
    definition = events.get(next) else panic("only events are ordered")
    if definition.outcome(calendar, dates) is some(:dated(found)) { dates[next] = found }
  }

  dates
}

pub spec fn no_circle_is_dated(events: Events, dates: Dates) -> Bool {
  every names: Set<Text> {
    if is_circular(events, names) {
      every name in names { not dates.has(name) }
    }
  }
}

// Each circle starts at the event that's defined first.
pub fn circles(events: Events) -> List<Circle> {
  claim every circle in result { is_circle(events, circle) }
  claim misses_no_circle(events, result)

  dependencies.sort(events).circles.map(circle => from_first_defined(events, circle))
}

fn from_first_defined(events: Events, circle: Circle) -> Circle {
  claim if is_circle(events, circle) {
    is_circle(events, result) and every name in circle { result.has(name) }
  }

  at = circle.find_min_by(name => events.position(name) else panic("a circle is made of events"))
    else panic("a circle has an event")
  (copy circle[at..]) + circle[1..at + 1]
}
