// Finds the deadlines that are too close together.
import ./course { Course }
import ./days { Day, Span }
import ./term { Deadline, Term }
import ./wording

pub type PileSize = Int where it >= 2
pub type Window = Int where it >= 1

// A pile-up is `size` deadlines in `days` days running.
pub data PileRule { size: PileSize, days: Window }

pub fn pile_ups(course: Course, term: Term, rule: PileRule) -> List<Text> {
  // However many deadlines are too close together, one line of the report has them all.
  spec all = term.deadlines(course)
  claim every last in 0..all.size {
    every first in 0..last {
      if last - first + 1 >= rule.size and all[last].due - all[first].due + 1 <= rule.days {
        any pile in piles(due_days(all), rule) {
          pile.first <= first and last <= pile.last and result.has(pile_text(all, pile))
        }
      }
    }
  }

  deadlines = term.deadlines(course)
  piles(due_days(deadlines), rule).map(pile => pile_text(deadlines, pile))
}

fn due_days(deadlines: [Deadline]) -> List<Day> { deadlines.map(deadline => deadline.due) }

fn pile_text(deadlines: [Deadline], pile: Pile) -> Text {
  when =
    wording.span_text(Span { first: deadlines[pile.first].due, last: deadlines[pile.last].due })
  members = deadlines[pile.first..pile.last + 1].map(
    each => "{each.name} ({wording.day_text(each.due, :short)})"
  )
  "{when}: {members.join(", ")}"
}

// Positions in a list of deadlines, including both.
data Pile { first: Int, last: Int }

// Takes days in order. Piles that share a deadline are joined, so that none is reported twice.
fn piles(due: [Day], rule: PileRule) -> List<Pile> {
  proved require every j in 0..due.size {
    every i in 0..j { due[i] <= due[j] }
  }

  claim every last in 0..due.size {
    every first in 0..last { is_reported(due, rule, first, last, result) }
  }

  // A pile holds no deadline that isn't crowded.
  claim every pile in result {
    every at in pile.first..pile.last + 1 { is_in_a_crowd(due, rule, at) }
  }

  var found = List<Pile>()
  for last, day in due {
    invariant every pile in found { pile.first <= last - rule.size and pile.last < last }
    invariant every at in 0..found.size - 1 { found[at].last < last - 1 }

    first = last + 1 - rule.size
    if first < 0 or day - due[first] >= rule.days { continue }

    if found.last() is some(latest) and latest.last >= first {
      found[found.size - 1].last = last
    } else {
      found.push(Pile { first, last })
    }
  }

  found
}

spec fn is_crowded(due: [Day], rule: PileRule, first: Int, last: Int) -> Bool {
  0 <= first
    and first + rule.size - 1 <= last < due.size
    and due[last] - due[first] + 1 <= rule.days
}

// If this run of deadlines is too close together, one pile holds all of it.
spec fn is_reported(due: [Day], rule: PileRule, first: Int, last: Int, found: [Pile]) -> Bool {
  not is_crowded(due, rule, first, last)
    or any pile in found { pile.first <= first and last <= pile.last }
}

spec fn is_in_a_crowd(due: [Day], rule: PileRule, at: Int) -> Bool {
  any last in 0..due.size {
    last - rule.size < at <= last and is_crowded(due, rule, last + 1 - rule.size, last)
  }
}
