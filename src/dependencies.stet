// Puts events in an order in which they can be dated, and finds the circles among them.
import ./timing { Timing }

pub type Events = Map<Text, Event>

// A flowing lesson has no timing of its own. It depends on all of the held lessons, which it names.
pub type Event = timed(Timing) | flowing(Frozen<List<Text>>)

// Each depends on the next, and the last is the first again, as in [a, b, a].
pub type Circle = List<Text>

// Every event comes after those that it depends on, unless it's in one of the circles.
pub data Sorted { order: Set<Text> = Set(), circles: List<Circle> = [] }

pub fn sort(events: Events) -> Sorted {
  claim every name: Text { result.order.has(name) == events.has(name) }
  claim is_in_order(events, result.order, result.circles)
  claim every circle in result.circles { is_circle(events, circle) }
  claim misses_no_circle(events, result.circles)
  claim terminates

  var search = Search { events }
  for name, _ in events {
    invariant every other, _ in events { _rest.has(other) or search.depths.has(other) }

    search.sort_from(name)
  }

  Sorted { order: search.order, circles: search.circles }
}

// The events that are in a circle, or depend on one.
pub fn entangled(events: Events) -> Set<Text> {
  claim every names: List<Text> {
    if is_circular(events, names) {
      every name in names { result.has(name) }
    }
  }

  claim sort(events).circles.size > 0 or every name: Text { not result.has(name) }

  sorted = sort(events)
  var found = Set.of(sorted.circles.flat_map(circle => circle))
  for at in 0..sorted.order.size {
    invariant every name: Text { not is_named(sorted.circles, name) or found.has(name) }
    invariant sorted.circles.size > 0 or every name: Text { not found.has(name) }
    invariant every names: List<Text> {
      if is_circular(events, names) {
        every name in names {
          if sorted.order.position(name) is some(done) and done < at { found.has(name) }
        }
      }
    }

    name = sorted.order.key_at(at)
    if depends_on_any(events, name, found) { found.put(name) }
  }

  found
}

fn depends_on_any(events: Events, name: Text, others: Set<Text>) -> Bool {
  claim result == any other in others { depends_on(events, name, other) }

  event = events.get(name) else return false
  match event {
    :timed(Timing { phrase, .. }) =>
      others.has(phrase.start.anchor) or others.has(phrase.end.anchor)
    :flowing(held) => held.any(other => others.has(other))
  }
}

// A depth-first search. It keeps its own path, as a chain of events can be longer than the stack.
type Search {
  events: read Events,
  path: List<Text> = [],
  depths: Map<Text, Int> = Map(),  // where each event that has been reached is, or was, on the path
  order: Set<Text> = Set(),
  circles: List<Circle> = [],
}
  claim is_chain(@events, @path)
  claim every at, name in @path { @depths.get(name) == at and not @order.has(name) }
  claim every name, at in @depths {
    @events.has(name) and (@order.has(name) or (0 <= at < @path.size and @path[at] == name))
  }
  claim every name in @order { @depths.has(name) }
  claim is_in_order(@events, @order, @circles)
  claim every circle in @circles { is_circle(@events, circle) }
  claim holds_no_other_circle(@events, @order, @circles)

fn Search.sort_from(edit self, start: Text) {
  proved require @path.is_empty() and @events.has(start)
  claim identical(@events, old @events) and @path.is_empty() and @depths.has(start)
  claim every name, _ in old @depths { @depths.has(name) }

  if @depths.has(start) { return }
  @enter(start)
  while @path.last() is some(name) {
    invariant identical(@events, old @events) and @depths.has(start)
    invariant every other, _ in old @depths { @depths.has(other) }
    decreases 2 * (@events.size - @depths.size) + @path.size

    proof pigeonhole(@depths.keys(), key => key, @events.keys())
    match @awaited_by(name) {
      none => @leave()
      some(next) => if @depths.get(next) is some(at) { @close_circle(at) } else { @enter(next) }
    }
  }
}

// An event that this one depends on, and that has no place in the order yet.
fn Search.awaited_by(self, name: Text) -> Text? {
  match try @events.get(name) {
    :timed(Timing { phrase, .. }) => {
      if @is_awaited(phrase.start.anchor) { return phrase.start.anchor }
      if @is_awaited(phrase.end.anchor) { phrase.end.anchor } else { none }
    }
    :flowing(held) => held.first_where(other => @is_awaited(other))
  }
}

fn Search.is_awaited(self, name: Text) -> Bool { @events.has(name) and not @order.has(name) }

fn Search.enter(edit self, name: Text) {
  proved require @events.has(name) and not @depths.has(name)
  proved require @path.is_empty() or depends_on(@events, @path[@path.size - 1], name)

  @depths[name] = @path.size
  @path.push(name)
}

// The end of the path waits for nothing, so it comes next in the order.
fn Search.leave(edit self) {
  proved require not @path.is_empty() and @awaited_by(@path[@path.size - 1]) is none

  @order.put(@path.remove(@path.size - 1))
}

// The end of the path depends on the event at this depth.
fn Search.close_circle(edit self, depth: Int) {
  proved require 0 <= depth < @path.size
  proved require depends_on(@events, @path[@path.size - 1], @path[depth])

  members = @path.split_off(depth)
  @order.extend(members)
  @circles.push(members + [members[0]])
}

pub spec fn depends_on(events: Events, name: Text, other: Text) -> Bool {
  match events.get(name) {
    some(:timed(timing)) => timing.phrase.start.anchor == other or timing.phrase.end.anchor == other
    some(:flowing(held)) => held.has(other)
    none => false
  }
}

pub spec fn is_chain(events: Events, names: [Text]) -> Bool {
  every at in 1..names.size { depends_on(events, names[at - 1], names[at]) }
}

pub spec fn is_circle(events: Events, names: [Text]) -> Bool {
  names.size >= 2 and names[0] == names[names.size - 1] and is_chain(events, names)
}

pub spec fn is_named(circles: [Circle], name: Text) -> Bool {
  any circle in circles { circle.has(name) }
}

pub spec fn comes_before(order: Set<Text>, a: Text, b: Text) -> Bool {
  order.position(a) is some(first) and order.position(b) is some(second) and first < second
}

// Each event in the order so far is in a circle, or comes after the events that it depends on.
pub spec fn is_in_order(events: Events, order: Set<Text>, circles: [Circle]) -> Bool {
  every name in order {
    every other, _ in events {
      if depends_on(events, name, other) and not is_named(circles, name) {
        comes_before(order, other, name)
      }
    }
  }
}

// Each of these events depends on one of them, so they form a circle or lead into one.
pub spec fn is_circular(events: Events, names: [Text]) -> Bool {
  every name in names {
    any other in names { depends_on(events, name, other) }
  }
}

// Every circle is one of these, or shares an event with one of them.
pub spec fn misses_no_circle(events: Events, circles: [Circle]) -> Bool {
  every names: List<Text> {
    if is_circular(events, names) and every name in names { not is_named(circles, name) } {
      every name: Text { not names.has(name) }
    }
  }
}

// An event in a circle depends on another that's in one.
pub proof fn circles_are_closed(events: Events, circles: [Circle], name: Text) {
  require every circle in circles { is_circle(events, circle) }
  require is_named(circles, name)
  claim any other: Text { depends_on(events, name, other) and is_named(circles, other) }
}

pub proof fn circle_is_circular(events: Events, circle: [Text]) {
  require is_circle(events, circle)
  claim is_circular(events, circle)
}

// No circle has got into the order without one of its events being named.
spec fn holds_no_other_circle(events: Events, order: Set<Text>, circles: [Circle]) -> Bool {
  every names: List<Text> {
    if is_circular(events, names) and every name in names { not is_named(circles, name) } {
      every name in names { not order.has(name) }
    }
  }
}
