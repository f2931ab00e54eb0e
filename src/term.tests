// Compares generated courses, from their text to their dates, with a slow model of the spec.
import time
import ./fill
import ./helpers { course_of, spring_text, term_of }

// The model numbers days from the start of a five-week term, a Monday.
type TermDay = Int where 0 <= it < 35
type Few = Int where 1 <= it <= 9
type Move = earlier | later | stay

// An event is referred to by its position, modulo the number of events.
type When = meeting(Few) | day(TermDay) | after(u8, Few) | before(u8, Few) | last_teaching(u8)
data Event { when: When, if_closed: Move? }
data Model { holidays: List<TermDay>, events: List<Event> }

fn Model.is_open(self, day: Int) -> Bool {
  day.floor_mod(7) < 5 and not @holidays.any(off => off == day)
}

fn Model.teaching_days(self) -> List<Int> {
  List.filled_by(35, day => day).filter(day => @is_open(day))
}

fn Model.date(self, position: Int, depth: Int = 0) -> Int? {
  if depth > @events.size { return none }  // It has gone around a circle.

  event = @events[position % @events.size]
  var day: Int = match event.when {
    :meeting(n) => try @teaching_days().filter(open => open % 7 is 1 | 3).get(n - 1)
    :day(n) => n
    :after(other, n) => (try @date(other, depth + 1)) + n
    :before(other, n) => (try @date(other, depth + 1)) - n
    :last_teaching(other) => {
      limit = try @date(other, depth + 1)
      try @teaching_days().last_where(open => open < limit)
    }
  }

  while not @is_open(day) {
    match try event.if_closed {
      :earlier => day -= 1
      :later => day += 1
      :stay => break
    }
  }

  day
}

fn iso(day: Int) -> Text {
  date = time.Date { year: 2028, month: 2, day: 7 }.plus_days(day) else panic("it's near 2028")
  "{date}"
}

fn braced(inside: Str) -> Text { `{{` + inside + `, iso}}` }

fn Model.mark(self, position: Int) -> Text {
  event = @events[position]
  when = match event.when {
    :meeting(n) => "meeting {n}"
    :day(n) => "{n + 1}th day of term"
    :after(other, n) => "{n} days after e{other % @events.size}"
    :before(other, n) => "{n} days before e{other % @events.size}"
    :last_teaching(other) => "last teaching day before e{other % @events.size}"
  }

  clause = if event.if_closed is some(way) { ", {way.name} if closed" } else { "" }
  braced("deadline e{position} = {when}{clause}")
}

test "every event has the model's date in both handouts, or none is filled in" (model: Model) {
  positions = List.filled_by(model.events.size, at => at)
  course = course_of([
    positions.map(at => braced("e{at}")).join(" "),
    positions.map(at => model.mark(at)).join(" "),
  ])
  closures = model.holidays.map(day => "closed: {iso(day)}\n").join("")
  term = term_of(course, "{closures}term: {iso(0)} to {iso(34)}\nmeets: Tue, Thu")

  expected = positions.map(at => model.date(at).map(day => iso(day)))
  expect positions.map(at => term.dates.get("e{at}").map(date => wording.span_text(date, :iso)))
    == expected
  if expected.any(date => date is none) {
    expect fill.fill_handouts(course, term) fails remark.Mistakes { .. }
  } else {
    text = expected.filter_map(date => date).join(" ")
    expect fill.fill_handouts(course, term).values() == [text, text]
  }
}

const fragments: List<Text> = [
  `{{`,
  `}}`,
  `}}{{`,
  "\\",
  "\n",
  ",",
  "=",
  "deadline",
  "x",
  "é",
  "to",
  "of",
  "after",
  "before",
  "on or",
  "week",
  "day",
  "last",
  "2nd",
  "99999",
  "term",
  "break",
  "assigned",
  "later if closed",
  "title",
]

test "a jumble of words is filled in or reported, and never crashes" (picks: List<u8>) {
  text = `{{` + picks.map(pick => fragments[pick % fragments.size]).join(" ") + `}}`
  course = course_of([text]) catch e {
    expect not e.remarks.is_empty()
    return
  }

  _ = fill.fill_handouts(course, term_of(course, spring_text)) catch e {
    expect not e.remarks.is_empty()
  }
}
