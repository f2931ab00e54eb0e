// A slow model of what README.md and NOTES.md say that calendars and marks mean. It shares no code
// with the program. Days are numbered from a Monday, and weekdays from 0 for Monday.
import time

pub data Run { first: Int, last: Int }

pub fn one_day(day: Int) -> Run { Run { first: day, last: day } }
pub fn Run.days(self) -> List<Int> { List.filled_by(max(@last + 1 - @first, 0), n => @first + n) }
fn is_in(runs: [Run], day: Int) -> Bool { runs.any(run => run.first <= day <= run.last) }

pub fn date_of(day: Int) -> time.Date {
  time.Date { year: 2028, month: 2, day: 7 }.plus_days(day) else panic("it's near 2028")
}

pub fn Run.iso(self) -> Text {
  if @first == @last { "{date_of(@first)}" } else { "{date_of(@first)} to {date_of(@last)}" }
}

pub table Weekend | line: Str                 | days: Str | week_start: Int {
  usual           | ""                        | "56"      | 0
  no_days         | "weekend: none"           | ""        | 0
  sunday          | "weekend: Sunday"         | "6"       | 0
  friday          | "weekend: Friday"         | "4"       | 5
  friday_saturday | "weekend: Fri, Sat"       | "45"      | 6
  thursday_friday | "weekend: Fri and Thu"    | "34"      | 5
  sunday_monday   | "weekend: Sunday, Monday" | "60"      | 1
  split           | "weekend: Friday, Sunday" | "46"      | 0
}

pub fn Weekend.has(self, day: Int) -> Bool { @days.contains("{day.floor_mod(7)}") }

pub data Semester {
  term: Run,
  weekend: Weekend,
  meets: List<Int>,
  recess: Run?,  // closed, and named "break"
  finals: Run?,
  closed: List<Run>,
  canceled: List<Run>,
  extra: List<Run>,
  due: Map<Int, Int> = Map(),  // the day of each due line, by the id that it names
}

const weekday_names: List<Text> = ["Mon", "Tue", "Wed", "Thu", "Fri", "Sat", "Sun"]

pub fn Semester.text(self) -> Text {
  meets = @meets.map(weekday => weekday_names[weekday]).join(", ")
  var lines: List<Text> = ["term: {@term.iso()}", "meets: {meets}", @weekend.line]
  if @recess is some(run) { lines.push("closed break: {run.iso()}") }
  if @finals is some(run) { lines.push("period finals: {run.iso()}") }
  lines += @closed.map(run => "closed: {run.iso()}")
  lines += @canceled.map(run => "no class: {run.iso()}")
  lines += @extra.map(run => "extra class: {run.iso()}")
  lines += @due.map((id, day) => "due e{id}: {date_of(day)}")
  lines.join("\n")
}

pub type Unit = day | working_day | teaching_day | meeting | weekday(Int)

pub fn Semester.has_closed_line(self, day: Int) -> Bool {
  is_in(@closed, day) or (@recess is some(run) and run.first <= day <= run.last)
}

pub fn Semester.counts(self, unit: Unit, day: Int) -> Bool {
  match unit {
    :day => true
    :weekday(weekday) => day.floor_mod(7) == weekday
    :working_day => not @has_closed_line(day) and (is_in(@extra, day) or not @weekend.has(day))
    :teaching_day => @term.first <= day <= @term.last and @counts(:working_day, day)
    :meeting => @counts(:teaching_day, day)
      and (is_in(@extra, day) or (@meets.has(day.floor_mod(7)) and not is_in(@canceled, day)))
  }
}

pub fn Semester.all(self, unit: Unit, run: Run) -> List<Int> {
  run.days().filter(day => @counts(unit, day))
}

// More days than any drawn phrase has to count past the term.
const far = 80

fn Semester.forward(self, n: Int, unit: Unit, first: Int) -> Run? {
  one_day(try @all(unit, Run { first, last: max(first, @term.last) + far }).get(n - 1))
}

fn Semester.back(self, n: Int, unit: Unit, last: Int) -> Run? {
  one_day(try @all(unit, Run { first: min(last, @term.first) - far, last }).reversed().get(n - 1))
}

fn Semester.week_of(self, day: Int) -> Run {
  var first = day
  while first.floor_mod(7) != @weekend.week_start { first -= 1 }
  Run { first, last: first + 6 }
}

fn Semester.weeks(self, run: Run) -> List<Run> {
  var weeks = @all(:teaching_day, run).map(day => @week_of(day))
  weeks.dedup()
  weeks
}

// The words in front of a name, as in "2 working days before".
pub type Words =
  | nth(Int, Unit)
  | nth_to_last(Int, Unit)
  | start
  | end
  | nth_week(Int)
  | last_week
  | week
  | after(Int, Unit)
  | before(Int, Unit)
  | on_or_after(Int, Unit)
  | on_or_before(Int, Unit)
  | weeks_after(Int)
  | weeks_before(Int)

fn Semester.apply(self, words: Words, run: Run) -> Run? {
  match words {
    :nth(n, unit) => one_day(try @all(unit, run).get(n - 1))
    :nth_to_last(n, unit) => one_day(try @all(unit, run).reversed().get(n - 1))
    :start => one_day(run.first)
    :end => one_day(run.last)
    :nth_week(n) => @weeks(run).get(n - 1)
    :last_week => @weeks(run).last()
    :week => @week_of(run.first)
    :after(n, unit) => @forward(n, unit, run.last + 1)
    :before(n, unit) => @back(n, unit, run.first - 1)
    :on_or_after(n, unit) => @forward(n, unit, run.first)
    :on_or_before(n, unit) => @back(n, unit, run.last)
    :weeks_after(n) => one_day(run.last + 7 * n)
    :weeks_before(n) => one_day(run.first - 7 * n)
  }
}

fn Unit.text(self) -> Text {
  match self {
    :day => "day"
    :working_day => "working day"
    :teaching_day => "teaching day"
    :meeting => "meeting"
    :weekday(weekday) => weekday_names[weekday]
  }
}

fn Words.text(self) -> Text {
  match self {
    :nth(n, unit) => "{n}th {unit.text()} of"
    :nth_to_last(n, unit) => "{if n == 1 { "" } else { "{n}th-to-" }}last {unit.text()} of"
    :start => "start of"
    :end => "end of"
    :nth_week(n) => "{n}th week of"
    :last_week => "last week of"
    :week => "week of"
    :after(n, unit) => "{n} {unit.text()} after"
    :before(n, unit) => "{if n == 1 { "last" } else { "{n}" }} {unit.text()} before"
    :on_or_after(n, unit) => "{n}th {unit.text()} on or after"
    :on_or_before(n, unit) => "{n}th {unit.text()} on or before"
    :weeks_after(n) => "{n} weeks after"
    :weeks_before(n) => "{n} weeks before"
  }
}

pub type Base = term | recess | finals | meeting(Int) | week(Int) | event(Int)

// The words are in the order that they're written.
pub data When { words: List<Words>, base: Base }

pub fn When.text(self) -> Text {
  base = match @base {
    :term => "term"
    :recess => "break"
    :finals => "finals"
    :meeting(n) => "meeting {n}"
    :week(n) => "week {n}"
    :event(id) => "e{id}"
  }

  (@words.map(words => words.text()) + [base]).join(" the ")
}

pub type Move = earlier | later | stay

pub data Event {
  id: Int,
  when: When,
  until: When?,
  if_closed: Move?,
  is_deadline: Bool,
  assigned: When?,
}

pub fn Event.mark(self) -> Text {
  var inside = "{if @is_deadline { "deadline " } else { "" }}e{@id} = {@when.text()}"
  if @until is some(end) { inside += " to {end.text()}" }
  if @if_closed is some(way) { inside += ", {way.name} if closed" }
  if @assigned is some(start) { inside += ", assigned {start.text()}" }
  `{{` + inside + `, iso}}`
}

// Lessons are named as events are, and no two of either share an id.
pub type Row = held(Int, When) | flowing(Int) | optional(Int) | spare | off

pub fn Row.id(self) -> Int? {
  match self {
    :held(id, _) | :flowing(id) | :optional(id) => id
    :spare | :off => none
  }
}

pub data Model { semester: Semester, events: List<Event>, plan: List<Row> = [] }

pub fn Model.date_by_id(self, id: Int, waiting: [Int] = []) -> Run? {
  if @events.first_where(event => event.id == id) is some(event) { return @date(event, waiting) }
  if waiting.has(id) { return none }

  now_waiting = (copy waiting) + [id]
  row = try @plan.first_where(each => each.id() == id)
  if row is :held(_, when) { return @find(when, now_waiting) }
  one_day(try (try @flow(now_waiting)).get(id))
}

// The day of each flowing lesson that isn't dropped, or none if the lessons don't fit.
pub fn Model.flow(self, waiting: [Int] = []) -> Map<Int, Int>? {
  var free = @semester.all(:meeting, @semester.term)
  for row in @plan {
    :held(id, _) = row else continue
    run = try @date_by_id(id, waiting)
    _ = free.remove(try free.find_where(day => one_day(day) == run))
  }

  var flowing = @plan.filter(row => row is :flowing(_) | :optional(_))
  while flowing.size > free.size {
    _ = flowing.remove(try flowing.find_last_where(row => row is :optional(_)))
  }

  ids = flowing.filter_map(row => row.id())
  Map.of_pairs(List.filled_by(ids.size, at => (ids[at], free[at])))
}

// `waiting` has the events whose dates are being worked out, to notice going around a circle.
pub fn Model.find(self, when: When, waiting: [Int] = []) -> Run? {
  var run = match when.base {
    :term => @semester.term
    :recess => try @semester.recess
    :finals => try @semester.finals
    :meeting(n) => one_day(try @semester.all(:meeting, @semester.term).get(n - 1))
    :week(n) => try @semester.weeks(@semester.term).get(n - 1)
    :event(id) => try @date_by_id(id, waiting)
  }

  for words in when.words.reversed() { run = try @semester.apply(words, run) }
  run
}

// Whether following the marks from this event comes back to one that has been passed.
fn Model.goes_around(self, id: Int, passed: [Int] = []) -> Bool {
  if passed.has(id) { return true }

  whens: List<When> = if @events.first_where(each => each.id == id) is some(event) {
    [some(event.when), event.until].filter_map(when => when)
  } else {
    match @plan.first_where(row => row.id() == id) {
      none => []
      some(:held(_, when)) => [when]
      else => @plan.filter_map(row => if row is :held(held, _) {
        some(When { words: [], base: :event(held) })
      } else {
        none
      })
    }
  }

  whens.any(when => when.base is :event(next) and @goes_around(next, (copy passed) + [id]))
}

// Where an event lands, before it moves off a closed day.
fn Model.landing(self, event: Event, waiting: [Int]) -> Run? {
  if event.is_deadline and @semester.due.get(event.id) is some(day) {
    return if @goes_around(event.id) { none } else { one_day(day) }
  }

  var run = try @find(event.when, waiting)
  if event.until is some(end) { run.last = (try @find(end, waiting)).last }
  if run.last < run.first { none } else { run }
}

pub fn Model.date(self, event: Event, waiting: [Int] = []) -> Run? {
  if waiting.has(event.id) { return none }

  run = try @landing(event, (copy waiting) + [event.id])
  if not event.is_deadline and event.if_closed is none { return run }
  if run.last > run.first { return none }

  var day = run.first
  while not @semester.counts(:working_day, day) {
    match try event.if_closed {
      :earlier => day -= 1
      :later => day += 1
      :stay => break
    }
  }

  one_day(day)
}

// The day that a deadline's phrase and direction give. No due line sets a plain event.
pub fn Model.day_by_phrase(self, event: Event) -> Int? {
  run = try @date(Event { ..event, is_deadline: false })
  if run.first == run.last { run.first } else { none }
}

pub fn Model.can_fill(self, event: Event) -> Bool {
  @date(event) is not none and (event.assigned is not some(start) or @find(start) is not none)
}

pub fn Model.is_deadline(self, id: Int) -> Bool {
  @events.any(event => event.id == id and event.is_deadline)
}

// Leaves out the marks and the due lines that would stop a run.
pub fn Model.mended(self) -> Model {
  events = @events.filter(event => @can_fill(event))
  if events.size < @events.size { return Model { ..self, events }.mended() }

  var mended = copy self
  mended.semester.due.retain((id, _) => @is_deadline(id))
  mended
}

// The second handout defines the events, and the first mentions them in the same order.
pub fn Model.handouts(self) -> List<Text> {
  [
    @events.map(event => `{{` + "e{event.id}" + `, iso}}`).join(", é\r\n"),
    @events.map(event => event.mark()).join(", é\r\n"),
  ]
}

// What each of the handouts should become.
pub fn Model.filled(self) -> Text {
  @events.map(event => (@date(event) else panic("it was mended")).iso()).join(", é\r\n")
}
