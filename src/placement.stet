// Gives the plan's lessons their meetings.
import ./calendar { Calendar }
import ./days { Day }
import ./plan { Plan }
import ./remark { Mistakes, Remark }
import ./timing { Dates }
import ./wording

pub data Placement {
  lessons: Map<Day, Text> = Map(),
  dropped: Set<Text> = Set(),  // in the order written
  spare: List<Day> = [],       // the meetings that are left over
}

// Fails if the lessons don't fit. `dates` has those of the held lessons.
pub fn place(plan: Plan, calendar: Calendar, dates: Dates) -> Placement {
  var lessons = place_held(plan, calendar, dates)
  free = calendar.meetings().filter(day => not lessons.has(day))
  required = plan.lessons.count((_, lesson) => lesson.pace is :flowing)
  if required > free.size {
    message = "the term has {required - free.size} too few meetings for the plan's lessons"
    fail Mistakes { remarks: [Remark { place: plan.place, message }] }
  }

  // The first optional lessons get the meetings that the others don't need.
  var room = free.size - required, taken = 0, dropped = Set<Text>()
  for name, lesson in plan.lessons {
    match lesson.pace {
      :held(_) => continue
      :flowing => {}
      :optional if room > 0 => room -= 1
      :optional => {
        dropped.put(name)
        continue
      }
    }

    lessons[free[taken]] = name
    taken += 1
  }

  Placement { lessons, dropped, spare: free[taken..] }
}

fn place_held(plan: Plan, calendar: Calendar, dates: Dates) -> Map<Day, Text> {
  var held = Map<Day, Text>(), mistakes = List<Remark>()
  for name, lesson in plan.lessons {
    if lesson.pace is not :held(_) { continue }

    message = match dates.get(name) {
      none => "the plan can't be laid out, as \"{name}\" has no date"
      some(date) if not date.is_one_day() or not calendar.is_a(:meeting, date.first) =>
        "\"{name}\" is held to {wording.span_text(date)}, which isn't a meeting"
      some(date) if held.get(date.first) is some(other) =>
        "\"{name}\" and \"{other}\" are both held to {wording.span_text(date)}"
      some(date) => {
        held[date.first] = name
        continue
      }
    }

    mistakes.push(Remark { place: lesson.place, message })
  }

  remark.stop_if_any(mistakes)
  held
}

// The mistake, if there are meetings that the plan has no row for.
pub fn Placement.lack_of_rows(self, plan: Plan) -> Remark? {
  if @spare.is_empty() or plan.spare is not none { return none }

  count = @spare.size.with_noun("meeting is", "meetings are")
  dates = @spare.map(day => wording.day_text(day, :short)).join(", ")
  Remark {
    place: plan.place,
    message: "{count} left over ({dates}). " + `Add a lesson for each, or a {{spare row}}`,
  }
}
