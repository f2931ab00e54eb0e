// Gives dates to named events that depend on one another.
import graph { Graph }
import ./calendar { Calendar }
import ./phrase { Outcome }
import ./timing { Dates, Timing }

pub type Events = Map<Text, Timing>

// Returns the calendar's own periods, and the date of each event that can have one.
pub fn resolve(calendar: Calendar, periods: Dates, events: Events) -> Dates {
  require every name, _ in events { not periods.has(name) }
  claim every name, span in periods { result.get(name) == span }
  claim every name, _ in result { periods.has(name) or events.has(name) }

  // Each date is what its definition gives, from the final dates of what it depends on.
  claim every name, timing in events {
    if result.get(name) is some(date) {
      timing.outcome(calendar, result) == some(Outcome.dated(date))
    }
  }

  claim no_circle_is_dated(events, result)

  var dates = periods
  for next in dependencies_first(events) {
    invariant every name, span in periods { dates.get(name) == span }
    invariant every name, _ in dates { periods.has(name) or events.has(name) }
    invariant every name, timing in events {
      if dates.get(name) is some(date) {
        timing.outcome(calendar, dates) == some(Outcome.dated(date))
      }
    }

    invariant no_circle_is_dated(events, dates)

    definition = events.get(next) else panic("only events are ordered")
    if definition.outcome(calendar, dates) is some(:dated(found)) { dates[next] = found }
  }

  dates
}

// Each of these events depends on one of them, so they form a circle or lead into one.
spec fn is_circular(events: Events, names: Set<Text>) -> Bool {
  every name in names {
    events.get(name) is some(timing)
      and (names.has(timing.phrase.start.anchor) or names.has(timing.phrase.end.anchor))
  }
}

spec fn no_circle_is_dated(events: Events, dates: Dates) -> Bool {
  every names: Set<Text> {
    if is_circular(events, names) {
      every name in names { not dates.has(name) }
    }
  }
}

// Node n is the nth event, and an edge leads to each event that it depends on.
fn dependency_graph(events: Events) -> Graph {
  var nodes = Map<Text, Int>()
  for node, name in events.keys() { nodes[name] = node }
  Graph.of_lists(
    events.map((_, timing) => timing.phrase.anchors().filter_map(name => nodes.get(name)))
  )
}

fn dependencies_first(events: Events) -> List<Text> {
  names = events.keys()
  dependency_graph(events).strongly_connected_components().order.map(node => names[node])
}

// One circle from each knot of events that depend on one another, such as [a, b, a].
pub fn circles(events: Events) -> List<List<Text>> {
  (names, dependencies) = (events.keys(), dependency_graph(events))
  knots = dependencies.strongly_connected_components()
  var found = List<List<Text>>(), seen_knots = Set<u32>()
  for node in 0..names.size {
    if dependencies.is_on_cycle(knots, node) and seen_knots.add(knots.labels[node]) {
      path = dependencies.shortest_path(node, other => other == node) else panic("it's on a cycle")
      found.push(path.map(step => names[step]))
    }
  }

  found
}
