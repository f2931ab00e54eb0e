// What a phrase such as "a week after the proposal" means, and the dates that it comes to.
import ./calendar { Calendar, Kind }
import ./days { Day, Span }

// The one name that every calendar defines.
pub const term_name = "term"

pub type Count = Int where it >= 1

// Leads from some dates to others.
pub type Step =
  | after(Count, Kind)
  | before(Count, Kind)
  | nth(Count, Kind)
  | nth_last(Count, Kind)
  | nth_week(Count)
  | whole_week
  | on(Day)  // from anywhere. No mark can say this, but a calendar's due line can

// Starts at the dates of the name `anchor`, and takes each step in turn.
pub data Route { anchor: Text, steps: List<Step> = [] }

// From the first day of `start` to the last day of `end`. Unless it says "to", they're the same.
pub data Phrase { start: Route, end: Route }

pub fn Phrase.of_name(name: Str) -> Phrase {
  Phrase { start: Route { anchor: name }, end: Route { anchor: name } }
}

// A route has to start at some name, though `on` ignores its dates. Every calendar has `term` and
// no event can take that name, so this phrase always has a date and waits for no event.
pub fn Phrase.of_day(day: Day) -> Phrase {
  route = Route { anchor: term_name, steps: [:on(day)] }
  Phrase { start: route, end: route }
}

// Returns the name, if this is a name and nothing more.
pub fn Phrase.name(self) -> Text? {
  if @start == @end and @start.steps.is_empty() { @start.anchor } else { none }
}

// Whether this says no more than "Monday of week 1" or "Friday of the last week" does.
pub fn Phrase.is_weekday_of_term_week(self) -> Bool {
  if @start != @end or @start.anchor != term_name { return false }
  match @start.steps {
    [:nth_week(_), day] | [:nth_last(1, :teaching_day), :whole_week, day] =>
      day is :nth(1, :weekday(_)) | :nth_last(1, :weekday(_))
    else => false
  }
}

// The names that this depends on, each once.
pub fn Phrase.anchors(self) -> List<Text> {
  if @start.anchor == @end.anchor { [@start.anchor] } else { [@start.anchor, @end.anchor] }
}

// Returns none if the calendar has no such day.
fn Step.apply(self, calendar: Calendar, from: Span) -> Span? {
  // Counting starts just past the far end of a range, so "after the break" is never inside it.
  claim if self is :after(n, kind) and result is some(to) {
    to.is_one_day()
      and to.first > from.last
      and calendar.is_a(kind, to.first)
      and calendar.tally(kind, from.last + 1, to.first) == n
  }

  claim if self is :before(n, kind) and result is some(to) {
    to.is_one_day()
      and to.first < from.first
      and calendar.is_a(kind, to.first)
      and calendar.tally(kind, to.first, from.first - 1) == n
  }

  // "The fifth meeting" has exactly four before it, and has a date unless there are fewer than
  // five.
  claim if self is :nth(n, kind) {
    if result is some(to) {
      to.is_one_day()
        and from.first <= to.first <= from.last
        and calendar.is_a(kind, to.first)
        and calendar.tally(kind, from.first, to.first) == n
    } else {
      calendar.tally(kind, from.first, from.last) < n
    }
  }

  claim if self is :nth_last(n, kind) {
    if result is some(to) {
      to.is_one_day()
        and from.first <= to.first <= from.last
        and calendar.is_a(kind, to.first)
        and calendar.tally(kind, to.first, from.last) == n
    } else {
      calendar.tally(kind, from.first, from.last) < n
    }
  }

  match self {
    :after(n, kind) => {
      later = try Span.between(from.last + 1, calendar.horizon(kind).last)
      Span.of_day(try calendar.nth(n, kind, later))
    }
    :before(n, kind) => {
      earlier = try Span.between(calendar.horizon(kind).first, from.first - 1)
      Span.of_day(try calendar.nth_last(n, kind, earlier))
    }
    :nth(n, kind) => Span.of_day(try calendar.nth(n, kind, from))
    :nth_last(n, kind) => Span.of_day(try calendar.nth_last(n, kind, from))
    :nth_week(n) => calendar.nth_week(n, from)
    :whole_week => calendar.week_of(from.first)
    :on(day) => Span.of_day(day)
  }
}

fn Route.follow(self, calendar: Calendar, anchor: Span) -> Span? {
  claim if @steps.is_empty() { result == anchor }
  claim if @steps is [step] { result == step.apply(calendar, anchor) }

  var reached = anchor
  for step in @steps { reached = try step.apply(calendar, reached) }
  reached
}

// A date, or the reason why this calendar gives none.
pub type Outcome =
  | dated(Span)
  | no_such_day
  | backwards(Day, Day)  // a range that ends before it starts
  | several_days(Span)   // a range, where a deadline or a mark with a direction needs one day
  | closed(Day)          // a deadline on a closed day, with no direction to move in

// Takes the dates of the two routes' anchors.
pub fn Phrase.evaluate(self, calendar: Calendar, start_anchor: Span, end_anchor: Span) -> Outcome {
  // A phrase of one step, such as "the fifth meeting", comes to just what that step gives.
  claim if @start == @end and start_anchor == end_anchor and @start.steps is [step] {
    if step.apply(calendar, start_anchor) is some(date) {
      result == :dated(date)
    } else {
      result is :no_such_day
    }
  }

  start = @start.follow(calendar, start_anchor) else return :no_such_day
  end = @end.follow(calendar, end_anchor) else return :no_such_day
  if end.last < start.first { return :backwards(start.first, end.last) }
  :dated(Span { first: start.first, last: end.last })
}
