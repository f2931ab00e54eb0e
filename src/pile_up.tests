import ./draw
import ./helpers { course_of, spring_text, term_of }
import ./model_report

test "deadlines pile up across handouts, but other events don't count" {
  course = course_of([
    `{{deadline c = Thursday of week 3}} {{deadline d = Monday of week 4}}`,
    `{{deadline a = Tuesday of week 3}} {{deadline b = a}} {{talk = d}}`,
  ])
  term = term_of(course, spring_text)
  expect pile_ups(course, term, PileRule { size: 2, days: 3 })
    == ["January 26–28: a (Jan 26), b (Jan 26), c (Jan 28)"]
  expect pile_ups(course, term, PileRule { size: 2, days: 2 })
    == ["Tuesday, January 26: a (Jan 26), b (Jan 26)"]
  expect pile_ups(course, term, PileRule { size: 4, days: 6 }).is_empty()
  expect pile_ups(course, term, PileRule { size: Int.max_value(), days: Int.max_value() })
    .is_empty()
}

test "pile-ups that share no deadline are reported apart" {
  course = course_of([
    `{{deadline a = meeting 1}} {{deadline b = a}} {{deadline c = meeting 9}} {{deadline d = c}}`,
  ])
  expect pile_ups(course, term_of(course, spring_text), PileRule { size: 2, days: 3 }) == [
    "Monday, January 11: a (Jan 11), b (Jan 11)",
    "Wednesday, February 10: c (Feb 10), d (Feb 10)",
  ]
}

test "a generated course has the model's pile-ups" (seed: u64, size: Small, width: Small) {
  rule = PileRule { size: 2 + size % 3, days: 1 + width % 7 }
  (now, _) = draw.mended_terms(seed)
  course = course_of(now.handouts())
  lines = pile_ups(course, term_of(course, now.semester.text()), rule)
  expect lines.map(line => "{line.cut_text(": ").1 else ""}")
    == model_report.piles(now, rule.size, rule.days)
}

type Small = Int where 0 <= it <= 20

test "a deadline is in one pile if a crowded window holds it, and otherwise in none" (
  drawn: List<Small>,
  size: Small,
  width: Small,
) {
  rule = PileRule { size: 2 + size % 3, days: 1 + width % 7 }
  due: List<Day> = drawn.sorted().map(day => Day(day))
  crowded_starts = List
    .filled_by(21, start => start)
    .filter(start => due.count(day => start <= day < start + rule.days) >= rule.size)
  found = piles(due, rule)
  for at, day in due {
    is_crowded = crowded_starts.any(start => start <= day < start + rule.days)
    expect found.count(pile => pile.first <= at <= pile.last) == if is_crowded { 1 } else { 0 }
  }
}
