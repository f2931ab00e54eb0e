// Finds dates in one term that are valid, but that the instructor may not want.
import ./calendar { Calendar }
import ./course { Course }
import ./days { Day, Span }
import ./phrase { Step }
import ./term { Term }
import ./wording

pub type PileSize = Int where it >= 2
pub type Window = Int where it >= 1

// A pile-up is `size` deadlines in `days` days running.
pub data PileRule { size: PileSize, days: Window }

pub fn pile_ups(course: Course, term: Term, rule: PileRule) -> List<Text> {
  deadlines = term.deadlines(course)
  piles(deadlines.map(deadline => deadline.due), rule).map(pile => {
    when =
      wording.span_text(Span { first: deadlines[pile.first].due, last: deadlines[pile.last].due })
    members = deadlines[pile.first..pile.last + 1].map(
      each => "{each.name} ({wording.day_text(each.due, :short)})"
    )
    "{when}: {members.join(", ")}"
  })
}

// Positions in a list of deadlines, including both.
data Pile { first: Int, last: Int }

// Takes days in order. Piles that share a deadline are joined, so that none is reported twice.
fn piles(due: [Day], rule: PileRule) -> List<Pile> {
  claim every last in 0..due.size { is_reported(due, rule, last, result) }

  var found = List<Pile>()
  for last, day in due {
    invariant every pile in found { pile.first <= last - rule.size and pile.last < last }

    first = last + 1 - rule.size
    if first < 0 or day - due[first] >= rule.days { continue }
    if found.last() is some(latest) and latest.last >= first {
      found[found.size - 1].last = last
    } else {
      found.push(Pile { first, last })
    }
  }

  found
}

// If the run of deadlines that ends at `last` is too close together, one pile holds all of it.
spec fn is_reported(due: [Day], rule: PileRule, last: Int, found: [Pile]) -> Bool {
  first = last + 1 - rule.size
  if 0 <= first <= last < due.size and due[last] - due[first] + 1 <= rule.days {
    any pile in found { pile.first <= first and last <= pile.last }
  } else {
    true
  }
}

// Dates that fell on a closed day by chance, and deadlines before or after the whole calendar.
pub fn odd_dates(course: Course, term: Term) -> List<Text> {
  var found = List<Text>()
  for each in course.handouts {
    for piece in each.pieces {
      :mark(mark) = piece else continue
      if mark.timing.if_closed is none
          and term.lookup(mark.timing.phrase) is some(date)
          and date.is_one_day()
          and mark.timing.phrase.start.steps.last() is some(step)
          and is_closed_by_chance(term.calendar, step, date.first) {
        found.push("{mark.place}: {wording.span_text(date)} is a closed day")
      }
    }
  }

  for deadline in term.deadlines(course) {
    if term.periods.all(period => deadline.due < period.first)
        or term.periods.all(period => deadline.due > period.last) {
      place = course.definition(deadline.name).place
      found.push(
        "{place}: {deadline.name} is due {wording.day_text(deadline.due)}, outside the term"
      )
    }
  }

  found
}

// "Saturday of week 3" and "start of the break" are closed on purpose.
fn is_closed_by_chance(calendar: Calendar, last_step: Step, day: Day) -> Bool {
  match last_step {
    :after(_, :any_day) | :before(_, :any_day) => not calendar.is_open(day)
    :after(_, kind) | :before(_, kind) | :nth(_, kind) | :nth_last(_, kind) =>
      kind is :weekday(_) and calendar.is_holiday(day)
    :nth_week(_) | :whole_week => false
  }
}
