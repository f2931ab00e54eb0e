import ./grammar
import ./helpers { on, spring }
import ./timing { Timing }

fn deadlines(definitions: [(Str, Str)]) -> Events {
  var events: Events = Map()
  for (name, text) in definitions {
    events[name] =
      :timed(Timing { phrase: grammar.parse_phrase(text), if_closed: :later, is_deadline: true })
  }

  events
}

fn in_spring(events: Events) -> Dates {
  resolve(spring(), Map.of_pairs([("term", spring().term)]), events)
}

test "a date follows a deadline that moved, whichever is defined first" {
  definitions: List<(Str, Str)> = [
    ("proposal", "Monday of week 2"),
    ("draft", "a week after proposal"),
  ]
  dates = in_spring(deadlines(each(definitions, definitions.reversed())))
  expect dates.get("proposal") == on("2027-01-19") and dates.get("draft") == on("2027-01-26")
}

test "a circle and what depends on it get no date, and the rest do" {
  events = deadlines([
    ("follower", "day after b"),
    ("a", "a week after c"),
    ("b", "a week before a"),
    ("c", "b"),
    ("itself", "itself"),
    ("sound", "first meeting"),
  ])
  expect in_spring(events).keys() == ["term", "sound"]
  expect circles(events) == [["a", "c", "b", "a"], ["itself", "itself"]]
}

test "a circle may pass through the end of a range" {
  expect circles(deadlines([("a", "week 1 to b"), ("b", "end of a")])) == [["a", "b", "a"]]
}

test "two ways to one event aren't a circle" {
  expect circles(deadlines([("a", "b to c"), ("b", "d"), ("c", "d"), ("d", "term")])).is_empty()
}

test "circles that are tangled together are each named, unless they share an event" {
  expect circles(deadlines([("a", "b to c"), ("b", "a"), ("c", "d"), ("d", "c to a")]))
    == [["a", "b", "a"], ["c", "d", "c"]]
  expect circles(deadlines([("a", "b to c"), ("b", "a"), ("c", "a")])) == [["a", "b", "a"]]
}

test "an event is entangled even if its own circle isn't the one that's named" {
  events = deadlines([("a", "b to c"), ("b", "a"), ("c", "a"), ("d", "c"), ("sound", "term")])
  expect dependencies.entangled(events).keys().sorted() == ["a", "b", "c", "d"]
}
