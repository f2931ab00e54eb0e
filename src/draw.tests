// Draws calendars and courses for the model from a seed. Drawn straight from their types, nearly
// all courses would be circular, and nearly all calendars refused.
import random { Rng }
import ./model { Base, Event, Model, Move, Row, Run, Semester, Unit, Weekend, When, Words }
import ./model_plan
import ./model_report

// A course on a spring calendar, and the same course on the fall one before it.
pub fn two_terms(seed: u64) -> (Model, Model) {
  var rng = random.new(seed)
  count = 1 + rng.below(16)
  var events = List.filled_by(count, id => event(edit rng, id, count))
  rng.shuffle(edit events)
  var spring = semester(edit rng, 0), fall = semester(edit rng, -161)
  spring.due = due_lines(edit rng, spring.term, count)
  fall.due = due_lines(edit rng, fall.term, count)
  (Model { semester: spring, events }, Model { semester: fall, events })
}

// The same, with only the marks that spring can fill in. Fall may still lack some of their dates.
pub fn mended_terms(seed: u64) -> (Model, Model) {
  (spring, fall) = two_terms(seed)
  mended = spring.mended()
  (mended, Model { ..fall, events: mended.events })
}

// A mended course with a plan of about as many lessons as spring has meetings. It may not fit.
pub fn planned_terms(seed: u64) -> (Model, Model) {
  (spring, fall) = two_terms(seed)
  var rng = random.new(~seed)
  meetings = spring.semester.all(:meeting, spring.semester.term).size
  first_id = spring.events.size
  count = max(meetings - 3, 1) + rng.below(7)
  var plan =
    List.filled_by(count, at => lesson(edit rng, first_id + at, first_id + count, meetings))
  if not one_in(edit rng, 4) { plan.push(:spare) }
  if not one_in(edit rng, 4) { plan.push(:off) }
  rng.shuffle(edit plan)

  var events = copy spring.events
  for edit each in events {
    if one_in(edit rng, 2) { each.when.base = :event(first_id + rng.below(count)) }
  }

  mended = Model { ..spring, events, plan }.mended()
  (mended, Model { ..mended, semester: fall.semester })
}

fn lesson(edit rng: Rng, id: Int, ids: Int, meetings: Int) -> Row {
  match rng.below(24) {
    0 => :held(id, when(edit rng, id, ids))
    1..=3 => :held(id, When { words: [], base: :meeting(1 + rng.below(meetings + 1)) })
    4..=12 => :optional(id)
    else => :flowing(id)
  }
}

fn one_in(edit rng: Rng, n: Int) -> Bool { rng.below(n) == 0 }

fn run_in(edit rng: Rng, term: Run, longest: Int) -> Run {
  first = term.first - 3 + rng.below(term.last - term.first + 7)
  Run { first, last: first + rng.below(longest) }
}

fn runs_in(edit rng: Rng, term: Run, longest: Int) -> List<Run> {
  List.filled_by(rng.below(5), _ => run_in(edit rng, term, longest))
}

fn semester(edit rng: Rng, near: Int) -> Semester {
  first = near + rng.below(7)
  term = Run { first, last: first + 24 + rng.below(25) }
  weekend = if one_in(edit rng, 3) { Weekend.usual } else { Weekend.all[rng.below(8)] }
  var weekdays = Run { first: 0, last: 6 }.days().filter(day => not weekend.has(day))
  rng.shuffle(edit weekdays)
  var drawn = Semester {
    term,
    weekend,
    meets: weekdays.first_items(1 + rng.below(3)),
    recess: if one_in(edit rng, 8) { none } else { run_in(edit rng, term, 14) },
    finals: if one_in(edit rng, 8) {
      none
    } else {
      Run { first: term.last + 3, last: term.last + 8 }
    },
    closed: runs_in(edit rng, term, 3),
    canceled: runs_in(edit rng, term, 4),
    extra: [],
  }

  // The program refuses an extra class that's outside the term, closed or canceled.
  always_open = Semester { ..drawn, weekend: :no_days, meets: [0, 1, 2, 3, 4, 5, 6] }
  drawn.extra =
    runs_in(edit rng, term, 2).filter(run => always_open.all(:meeting, run) == run.days())
  drawn.closed += strays(edit rng, term)
  drawn.canceled += strays(edit rng, term)
  drawn
}

// Half of the calendars have none. Some name a plain event, a lesson or nothing at all.
fn due_lines(edit rng: Rng, term: Run, events: Int) -> Map<Int, Int> {
  var due = Map<Int, Int>()
  if one_in(edit rng, 2) { return due }
  for id in 0..events + 2 {
    if one_in(edit rng, 3) { due[id] = run_in(edit rng, term, 1).first }
  }

  due
}

// Dates that may have been mistyped: a year from the term, or close to 60 days from either end.
fn strays(edit rng: Rng, term: Run) -> List<Run> {
  List.filled_by(rng.below(3), _ => {
    near = [term.first - 365, term.first - 60, term.last + 60, term.last + 365][rng.below(4)]
    first = near - 2 + rng.below(5)
    Run { first, last: first + rng.below(3) }
  })
}

// A mended course that names days of several ranges, in every way that counts within one.
pub fn counted_days(seed: u64) -> Model {
  var rng = random.new(seed)
  drawn = semester(edit rng, 0)
  ranges: List<When> = [
    When { words: [], base: :term },
    When { words: [], base: :recess },
    When { words: [], base: :finals },
    When { words: [], base: :week(1 + rng.below(4)) },
    When { words: [:last_week], base: :term },
    When { words: [:week], base: :recess },
    When { words: [:start], base: :recess },
  ]
  var ways: List<Words> = [:start, :end]
  for n in 1..=7 {
    ways += [:nth(n, :day), :nth_to_last(n, :day), :nth(1, :weekday(n - 1))]
  }

  whens = ranges.flat_map(range => ways.map(way => When { ..range, words: [way] + range.words }))
  events = List.filled_by(whens.size, id => Event {
    id,
    when: whens[id],
    until: none,
    if_closed: if one_in(edit rng, 8) { Move.all[rng.below(3)] } else { none },
    is_deadline: false,
    assigned: none,
  })

  Model { semester: drawn, events }.mended()
}

// A calendar in which any line may have the wrong year at one end or both.
pub fn mistyped_semester(seed: u64) -> Semester {
  var rng = random.new(seed)
  right = semester(edit rng, 0)
  term = mistyped(edit rng, right.term)

  // An extra class can be that long only if the term is, and has no day off.
  if one_in(edit rng, 8) {
    return Semester { ..right, term, recess: none, closed: [], canceled: [], extra: [term] }
  }

  Semester {
    ..right,
    term,
    recess: right.recess.map(run => mistyped(edit rng, run)),
    finals: (strays(edit rng, term).first() else right.finals).map(run => mistyped(edit rng, run)),
    closed: right.closed.map(run => mistyped(edit rng, run)),
    canceled: right.canceled.map(run => mistyped(edit rng, run)),
    extra: [],
  }
}

fn mistyped(edit rng: Rng, run: Run) -> Run {
  match rng.below(8) {
    0 => Run { first: run.first - 365, last: run.last - 365 }
    1 => Run { ..run, first: run.first - 365 }
    2 => Run { ..run, last: run.first + 364 + rng.below(4) }  // from 365 to 368 days
    else => run
  }
}

fn event(edit rng: Rng, id: Int, count: Int) -> Event {
  is_deadline = not one_in(edit rng, 4)
  usually_moves = is_deadline != one_in(edit rng, 6)
  Event {
    id,
    when: when(edit rng, id, count),
    until: if one_in(edit rng, if is_deadline { 20 } else { 2 }) {
      when(edit rng, id, count)
    } else {
      none
    },
    if_closed: if usually_moves { Move.all[rng.below(3)] } else { none },
    is_deadline,
    assigned: if is_deadline and one_in(edit rng, 4) { when(edit rng, id, count) } else { none },
  }
}

fn when(edit rng: Rng, id: Int, count: Int) -> When {
  // Days of a numbered week and numbered meetings are what pass each other from term to term.
  if one_in(edit rng, 5) {
    return When { words: [:nth(1, :weekday(rng.below(7)))], base: :week(1 + rng.below(4)) }
  }

  // Days of the first and last weeks are what fall outside the term.
  if one_in(edit rng, 6) {
    week: Words = if one_in(edit rng, 2) { :nth_week(1) } else { :last_week }
    return When { words: [:nth(1, :weekday(rng.below(7))), week], base: :term }
  }

  base: Base = match rng.below(12) {
    0 => :term
    1 => :recess
    2 => :finals
    3 | 4 => :meeting(1 + rng.below(9))
    5 | 6 => :week(1 + rng.below(5))
    7 => :event(rng.below(count))  // This may close a circle.
    else => if id == 0 { :meeting(1) } else { :event(rng.below(id)) }
  }

  When { words: List.filled_by([0, 1, 1, 1, 1, 2][rng.below(6)], _ => words(edit rng)), base }
}

fn words(edit rng: Rng) -> Words {
  n = 1 + rng.below(if one_in(edit rng, 4) { 9 } else { 2 })
  unit: Unit = match rng.below(5) {
    0 => :day
    1 => :working_day
    2 => :teaching_day
    3 => :meeting
    else => :weekday(rng.below(7))
  }

  match rng.below(16) {
    0 => :nth(n, unit)
    1 => :nth_to_last(n, unit)
    2 => :start
    3 => :end
    4 => :nth_week(n)
    5 => :last_week
    6 => :week
    7 | 8 => :before(n, unit)
    9 => :on_or_after(n, unit)
    10 => :on_or_before(n, unit)
    11 => :weeks_after(n)
    12 => :weeks_before(n)
    else => :after(n, unit)
  }
}

test "the drawn courses often have something to report" {
  drawn = List.filled_by(200, seed => mended_terms(u64(seed)))
  expect drawn.count(((now, was)) => not model_report.order_changes(now, was).is_empty()) >= 20
  expect drawn.count(((now, was)) => not model_report.less_time(now, was).is_empty()) >= 20
  expect drawn.count(((now, was)) => not model_report.not_compared(now, was).is_empty()) >= 20
  expect drawn.count(((now, _)) => not model_report.piles(now, 2, 3).is_empty()) >= 20
  expect drawn.count(((now, _)) => not model_report.set_notes(now).is_empty()) >= 20
}

test "the drawn plans often fit, with lessons dropped or meetings to spare, and often don't" {
  drawn = List.filled_by(100, seed => planned_terms(u64(seed)))
  fitting = drawn.filter(((now, _)) => model_plan.fits(now))
  expect 30 <= fitting.size <= 80
  expect fitting.count(((now, _)) => not model_plan.dropped(now).is_empty()) >= 10
  expect fitting.count(((now, _)) => not model_plan.spare_meetings(now).is_empty()) >= 10
  expect fitting.count(((_, was)) => was.flow() is none) >= 5
  expect fitting.count(((now, was)) => not model_report.less_time(now, was).is_empty()) >= 5
}

test "some drawn plans drop the lesson that a deadline follows" {
  drawn = List.filled_by(200, seed => planned_terms(u64(seed)).0)
  expect drawn.count(
    now => model_plan.fits(now)
      and now.events.any(
        event => event.when.base is :event(id) and model_plan.dropped(now).has("e{id}")
      )
  ) >= 3
}
