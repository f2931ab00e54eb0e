// One term's academic calendar, and how to count days in it.
import ./days { Day, Span, Weekday }

pub data Calendar {
  term: Span,
  meets_on: List<Weekday>,
  weekend: List<Weekday>,
  holidays: List<Span> = [],
  canceled_classes: List<Span> = [],
  extra_classes: List<Span> = [],
}

// The kinds of day that can be counted.
pub type Kind = any_day | working_day | teaching_day | meeting | weekday(Weekday)

pub fn Calendar.is_holiday(self, day: Int) -> Bool { @holidays.any(span => span.has(day)) }
fn Calendar.has_extra_class(self, day: Int) -> Bool { @extra_classes.any(span => span.has(day)) }

// The claims use this in place of the code's own tests, so that they can't share a slip.
pub spec fn covers(spans: [Span], day: Int) -> Bool {
  any span in spans { span.first <= day <= span.last }
}

// A make-up class opens a day of the weekend, but nothing opens a holiday.
pub fn Calendar.is_open(self, day: Int) -> Bool {
  claim result
    == (not covers(@holidays, day)
      and (covers(@extra_classes, day) or not @weekend.has(days.weekday_of(day))))

  not @is_holiday(day) and (not @weekend.has(days.weekday_of(day)) or @has_extra_class(day))
}

fn Calendar.is_teaching_day(self, day: Int) -> Bool { @term.has(day) and @is_open(day) }

fn Calendar.is_meeting(self, day: Int) -> Bool {
  @is_teaching_day(day)
    and (@meets_on.has(days.weekday_of(day)) or @has_extra_class(day))
    and not @canceled_classes.any(span => span.has(day))
}

pub fn Calendar.is_a(self, kind: Kind, day: Int) -> Bool {
  // Each day that the class really meets is a meeting, and no other day is.
  claim if kind is :meeting {
    result
      == (@term.first <= day <= @term.last
        and not covers(@holidays, day)
        and not covers(@canceled_classes, day)
        and (covers(@extra_classes, day)
          or (@meets_on.has(days.weekday_of(day)) and not @weekend.has(days.weekday_of(day)))))
  }

  claim if kind is :working_day { result == @is_open(day) }
  claim if kind is :teaching_day {
    result == (@term.first <= day <= @term.last and @is_open(day))
  }

  match kind {
    :any_day => true
    :working_day => @is_open(day)
    :teaching_day => @is_teaching_day(day)
    :meeting => @is_meeting(day)
    :weekday(weekday) => days.weekday_of(day) == weekday
  }
}

pub fn Calendar.meetings(self) -> List<Day> {
  claim every day: Day { result.has(day) == @is_a(:meeting, day) }
  claim every j in 0..result.size {
    every i in 0..j { result[i] < result[j] }
  }

  var found = List<Day>()
  for day in @term.first..@term.last + 1 {
    if @is_a(:meeting, day) { found.push(day) }
  }

  found
}

// No day of this kind is outside these days, so a search can stop at their ends.
pub fn Calendar.horizon(self, kind: Kind) -> Span {
  claim every day: Day { not @is_a(kind, day) or result.first <= day <= result.last }

  if kind is :meeting | :teaching_day {
    @term
  } else {
    Span { first: days.first_day, last: days.last_day }
  }
}

// How many days of this kind there are from `first` to `last`, including both.
pub spec fn Calendar.tally(self, kind: Kind, first: Int, last: Int) -> Int {
  range_list(first, last + 1)
    .count(day => days.first_day <= day <= days.last_day and @is_a(kind, day))
}

// The nth day of this kind in the span, or none if it has fewer.
pub fn Calendar.nth(self, n: Int, kind: Kind, span: Span) -> Day? {
  require n >= 1
  claim if result is some(day) {
    span.has(day) and @is_a(kind, day) and @tally(kind, span.first, day) == n
  } else {
    @tally(kind, span.first, span.last) < n
  }

  var seen = 0
  for day in span.first..span.last + 1 {
    if @is_a(kind, day) { seen += 1 }
    if seen == n { return day }
  }

  none
}

// Like `nth`, counting back from the span's end.
pub fn Calendar.nth_last(self, n: Int, kind: Kind, span: Span) -> Day? {
  require n >= 1
  claim if result is some(day) {
    span.has(day) and @is_a(kind, day) and @tally(kind, day, span.last) == n
  } else {
    @tally(kind, span.first, span.last) < n
  }

  var seen = 0
  for day in reverse span.first..span.last + 1 {
    invariant seen == @tally(kind, day, span.last) and seen < n

    if @is_a(kind, day) { seen += 1 }
    if seen == n { return day }
  }

  none
}

// The open days after `start`, up to and including `due`.
pub fn Calendar.working_days(self, start: Day, due: Day) -> Int {
  claim result == @tally(:working_day, start + 1, due)

  if due <= start { return 0 }
  var count = 0
  for day in start + 1..due + 1 {
    if @is_a(:working_day, day) { count += 1 }
  }

  count
}

// A week starts when the weekend ends, or on Monday if there's no weekend.
fn Calendar.week_start(self) -> Weekday {
  for at, weekday in Weekday.all {
    if not @weekend.has(weekday) and @weekend.has(Weekday.all[(at + 6) % 7]) { return weekday }
  }

  :monday
}

// The seven days around this one, or none if they run past the years that a date can have.
pub fn Calendar.week_of(self, day: Day) -> Span? {
  first = day - (Int(days.weekday_of(day)) - Int(@week_start())).floor_mod(7)
  Span.between(first, first + 6)
}

// The nth week in which the span has a teaching day.
pub fn Calendar.nth_week(self, n: Int, span: Span) -> Span? {
  require n >= 1

  var week = try @week_of(try @nth(1, :teaching_day, span))
  for _ in 1..n {
    rest = try Span.between(week.last + 1, span.last)
    week = try @week_of(try @nth(1, :teaching_day, rest))
  }

  week
}
