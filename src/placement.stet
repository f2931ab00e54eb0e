// Gives the plan's lessons their meetings.
import ./calendar { Calendar }
import ./days { Day, Span }
import ./plan { Plan }
import ./remark { Mistakes, Remark }
import ./timing { Dates }
import ./wording

pub data Placement {
  lessons: Map<Day, Text> = Map(),
  dropped: Set<Text> = Set(),  // in the order written
  spare: List<Day> = [],       // the meetings that are left over
}

// Fails if the lessons don't fit. `dates` has those of the held lessons.
pub fn place(plan: Plan, calendar: Calendar, dates: Dates) -> Placement {
  claim if fails Mistakes(found) { not found.remarks.is_empty() }
  claim if succeeds {
    is_complete(plan, calendar, result) and keeps_held(plan, dates, result.lessons)
  }

  // Flowing lessons take the earliest meetings that aren't held, in the order written.
  claim if succeeds {
    flows_in_order(plan, result.lessons) and every day, name in result.lessons {
      is_held(plan, name) or every spare in result.spare { day < spare }
    }
  }

  // A lesson is dropped only if no meeting is left over, and every later optional one is too.
  claim if succeeds { result.dropped.is_empty() or result.spare.is_empty() }
  claim if succeeds {
    every name in result.dropped {
      every other, lesson in plan.lessons {
        if lesson.pace is :optional and is_written_before(plan, name, other) {
          result.dropped.has(other)
        }
      }
    }
  }

  var lessons = place_held(plan, calendar, dates)
  free = calendar.meetings().filter(day => not lessons.has(day))
  required = plan.lessons.count((_, lesson) => lesson.pace is :flowing)
  if required > free.size {
    message = "the term has {required - free.size} too few meetings for the plan's lessons"
    fail Mistakes { remarks: [Remark { place: plan.place, message }] }
  }

  // The first optional lessons get the meetings that the others don't need.
  var room = free.size - required, taken = 0, dropped = Set<Text>()
  for name, lesson in plan.lessons {
    invariant room >= 0 and (dropped.is_empty() or room == 0) and taken >= 0
    invariant taken + room + _rest.entry_list().count(each => each.value.pace is :flowing)
      == free.size
    invariant every day: Day {
      lessons.has(day) == (calendar.is_a(:meeting, day) and not free[taken..].has(day))
    }

    invariant keeps_held(plan, dates, lessons) and has_each_once(lessons)
    invariant flows_in_order(plan, lessons)
    invariant every day, other in lessons {
      plan.lessons.has(other)
        and not dropped.has(other)
        and (is_held(plan, other)
          or (not _rest.has(other) and every later in free[taken..] { day < later }))
    }

    invariant every other, _ in plan.lessons {
      _rest.has(other) or dropped.has(other) or has_day(lessons, other)
    }

    invariant every other in dropped {
      not _rest.has(other) and plan.lessons.get(other)?.pace is some(:optional)
    }

    invariant every earlier in dropped {
      every other, each in plan.lessons {
        if each.pace is :optional and is_written_before(plan, earlier, other) {
          _rest.has(other) or dropped.has(other)
        }
      }
    }

    match lesson.pace {
      :held(_) => continue
      :flowing => {}
      :optional if room > 0 => room -= 1
      :optional => {
        dropped.put(name)
        continue
      }
    }

    lessons[free[taken]] = name
    taken += 1
  }

  Placement { lessons, dropped, spare: free[taken..] }
}

fn place_held(plan: Plan, calendar: Calendar, dates: Dates) -> Map<Day, Text> {
  claim if fails Mistakes(found) { not found.remarks.is_empty() }
  claim if succeeds { keeps_held(plan, dates, result) }
  claim if succeeds {
    every day, name in result { calendar.is_a(:meeting, day) and is_held(plan, name) }
  }

  var held = Map<Day, Text>(), mistakes = List<Remark>()
  for name, lesson in plan.lessons {
    invariant if mistakes.is_empty() {
      every other, _ in plan.lessons {
        _rest.has(other)
          or not is_held(plan, other)
          or (dates.get(other) is some(date) and held.get(date.first) == other)
      }
    }

    if lesson.pace is not :held(_) { continue }

    message = match dates.get(name) {
      none => "the plan can't be laid out, as \"{name}\" has no date"
      some(date) if not date.is_one_day() or not calendar.is_a(:meeting, date.first) =>
        "\"{name}\" is held to {wording.span_text(date)}, which isn't a meeting"
      some(date) if held.get(date.first) is some(other) =>
        "\"{name}\" and \"{other}\" are both held to {wording.span_text(date)}"
      some(date) => {
        held[date.first] = name
        continue
      }
    }

    mistakes.push(Remark { place: lesson.place, message })
  }

  remark.stop_if_any(mistakes)
  held
}

// The mistake, if there are meetings that the plan has no row for.
pub fn Placement.lack_of_rows(self, plan: Plan) -> Remark? {
  if @spare.is_empty() or plan.spare is not none { return none }

  count = @spare.size.with_noun("meeting is", "meetings are")
  dates = @spare.map(day => wording.day_text(day, :short)).join(", ")
  Remark {
    place: plan.place,
    message: "{count} left over ({dates}). " + `Add a lesson for each, or a {{spare row}}`,
  }
}

// Each meeting has one lesson or is spare. Each lesson has one meeting, or is optional and dropped.
pub spec fn is_complete(plan: Plan, calendar: Calendar, placement: Placement) -> Bool {
  Placement { lessons, dropped, spare } = placement
  (every day, name in lessons {
    calendar.is_a(:meeting, day) and plan.lessons.has(name) and not dropped.has(name)
  })
    and (every day: Day {
      spare.has(day) == (calendar.is_a(:meeting, day) and not lessons.has(day))
    })
    and has_each_once(lessons)
    and (every name, _ in plan.lessons { dropped.has(name) or has_day(lessons, name) })
    and every name in dropped { plan.lessons.get(name)?.pace is some(:optional) }
}

pub spec fn has_day(lessons: Map<Day, Text>, name: Text) -> Bool {
  any _, other in lessons { other == name }
}

pub spec fn has_each_once(lessons: Map<Day, Text>) -> Bool {
  every day, name in lessons {
    every other_day, other in lessons { day == other_day or name != other }
  }
}

// Each held lesson is on its own date, and on no other.
pub spec fn keeps_held(plan: Plan, dates: Dates, lessons: Map<Day, Text>) -> Bool {
  (every name, _ in plan.lessons {
    not is_held(plan, name) or (dates.get(name) is some(date) and lessons.get(date.first) == name)
  })
    and every day, name in lessons {
      not is_held(plan, name) or dates.get(name) == Span.of_day(day)
    }
}

spec fn flows_in_order(plan: Plan, lessons: Map<Day, Text>) -> Bool {
  every day, name in lessons {
    every other_day, other in lessons {
      if is_written_before(plan, name, other)
          and not is_held(plan, name)
          and not is_held(plan, other) {
        day < other_day
      }
    }
  }
}

pub spec fn is_held(plan: Plan, name: Text) -> Bool {
  plan.lessons.get(name)?.pace is some(:held(_))
}

spec fn is_written_before(plan: Plan, a: Text, b: Text) -> Bool {
  plan.lessons.position(a) is some(first)
    and plan.lessons.position(b) is some(second)
    and first < second
}
