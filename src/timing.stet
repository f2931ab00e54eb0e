// When something happens: a phrase, and what to do if that lands on a closed day.
import ./calendar { Calendar }
import ./days { Day, Span }
import ./phrase { Outcome, Phrase, term_name }

pub type Direction = earlier | later | stay

pub data Timing { phrase: Phrase, if_closed: Direction? = none, is_deadline: Bool = false }

// The dates of the names that have any.
pub type Dates = Map<Text, Span>

// The same clauses, with a day in place of the phrase.
pub fn Timing.set_on(self, day: Day) -> Timing { Timing { ..self, phrase: Phrase.of_day(day) } }

// Returns none if there's no open day at all in that direction.
fn move_if_closed(calendar: Calendar, day: Day, direction: Direction) -> Day? {
  claim if calendar.is_open(day) or direction is :stay { result == day }
  claim if result is some(moved) { is_fair_move(calendar, day, moved, direction) }
  claim (result is not none) == has_day_to_move_to(calendar, day, direction)

  match direction {
    :stay => return day
    :later => for next in day..days.last_day + 1 {
      if calendar.is_open(next) { return next }
    }
    :earlier => for next in reverse days.first_day..day + 1 {
      if calendar.is_open(next) { return next }
    }
  }

  none
}

// It went the declared way, to an open day, and neither left nor passed an open day.
spec fn is_fair_move(calendar: Calendar, from: Day, to: Day, direction: Direction?) -> Bool {
  match direction {
    none | some(:stay) => to == from
    some(:later) => to >= from
      and calendar.is_open(to)
      and every day in from..to { not calendar.is_open(day) }
    some(:earlier) => to <= from
      and calendar.is_open(to)
      and every day in to + 1..from + 1 { not calendar.is_open(day) }
  }
}

spec fn has_day_to_move_to(calendar: Calendar, from: Day, direction: Direction?) -> Bool {
  match direction {
    none => calendar.is_open(from)
    some(:stay) => true
    some(:later) => any day in from..days.last_day + 1 { calendar.is_open(day) }
    some(:earlier) => any day in days.first_day..from + 1 { calendar.is_open(day) }
  }
}

// The date is that day, or where the direction moves it. There's none only if it can't be moved.
pub spec fn is_settled(calendar: Calendar, day: Day, direction: Direction?, date: Span?) -> Bool {
  (date is not none) == has_day_to_move_to(calendar, day, direction)
    and if date is some(due) {
      due.first == due.last and is_fair_move(calendar, day, due.first, direction)
    }
}

// Where this ends up, given where its phrase landed.
fn Timing.settle(self, calendar: Calendar, landed: Span) -> Outcome {
  claim if result is :dated(settled) {
    is_fair_move(calendar, landed.first, settled.first, @if_closed)
      and settled.last - settled.first == landed.last - landed.first
  }

  // No student finds the door locked, unless the instructor said so.
  claim if @is_deadline and @if_closed is not some(:stay) and result is :dated(due) {
    due.is_one_day() and calendar.is_open(due.first)
  }

  if @if_closed is none and not @is_deadline { return :dated(landed) }
  if not landed.is_one_day() { return :several_days(landed) }
  if calendar.is_open(landed.first) { return :dated(landed) }

  direction = @if_closed else return :closed(landed.first)
  moved = move_if_closed(calendar, landed.first, direction) else return :no_such_day
  :dated(Span.of_day(moved))
}

pub fn Timing.from_anchors(self, calendar: Calendar, start: Span, end: Span) -> Outcome {
  claim if result is :dated(date) {
    @phrase.evaluate(calendar, start, end) is :dated(landed)
      and is_fair_move(calendar, landed.first, date.first, @if_closed)
      and (not @is_deadline or @if_closed is some(:stay) or calendar.is_open(date.first))
  }

  // Whatever lands on a date keeps one, unless it has to be a single open day and can't be.
  claim if @phrase.evaluate(calendar, start, end) is :dated(landed) {
    if @if_closed is none and not @is_deadline {
      result == :dated(landed)
    } else {
      (result is :dated(_))
        == (landed.first == landed.last and has_day_to_move_to(calendar, landed.first, @if_closed))
    }
  }

  landing = @phrase.evaluate(calendar, start, end)
  if landing is :dated(landed) { @settle(calendar, landed) } else { landing }
}

// Returns none if this depends on a name that has no date.
pub fn Timing.outcome(self, calendar: Calendar, dates: Dates) -> Outcome? {
  claim if dates.get(@phrase.start.anchor) is some(start)
      and dates.get(@phrase.end.anchor) is some(end) {
    result == some(@from_anchors(calendar, start, end))
  } else {
    result is none
  }

  // A name on its own comes to exactly that name's date.
  claim if @phrase.name() is some(name) and @if_closed is none and result is some(:dated(date)) {
    dates.get(name) == date
  }

  @from_anchors(calendar, try dates.get(@phrase.start.anchor), try dates.get(@phrase.end.anchor))
}

pub proof fn set_deadline_is_settled(
  timing: Timing,
  day: Day,
  calendar: Calendar,
  dates: Dates,
  date: Span?,
) {
  require timing.is_deadline and dates.has(term_name)
  claim if (if timing.set_on(day).outcome(calendar, dates) is some(:dated(due)) {
    date == due
  } else {
    date is none
  }) {
    is_settled(calendar, day, timing.if_closed, date)
  }
}
