// Reads a calendar file, whose lines look like these:
//
//     meets: Monday, Wednesday
//     closed midterm break: 2027-03-08 to 2027-03-12 "Spring Break"
//     due proposal: 2027-01-29
import ./calendar { Calendar, covers }
import ./days { Day, Span, Weekday }
import ./grammar { Unreadable }
import ./phrase { term_name }
import ./remark { Place, Remark }

// A name stays the same from term to term, for marks to use. A title is what students call it.
pub data CalendarFile {
  calendar: Calendar,
  periods: Map<Text, Span>,
  titles: Map<Text, Text>,
  dated_lines: List<DatedLine>,  // in the order that they're written
  due_lines: Map<Text, DueLine>,
}

// Sets a deadline for this term only. Its name isn't known to be a deadline's yet.
pub data DueLine { day: Day, place: Place }

// Any line that can hold a range.
pub data DatedLine { kind: LineKind, span: Span, title: Text?, place: Place }
pub type LineKind = term | closed | period | no_class | extra_class

pub fn day_off_title(lines: [DatedLine], day: Day) -> Text? {
  lines.first_where(
    line => line.kind is :closed | :no_class and line.title is not none and line.span.has(day)
  )?.title
}

// What the lines so far have said.
type Draft {
  meets_on: (List<Weekday>, Place)? = none,
  weekend: (List<Weekday>, Place)? = none,
  dated_lines: List<DatedLine> = [],
  periods: Map<Text, Span> = Map(),
  titles: Map<Text, Text> = Map(),
  due_lines: Map<Text, DueLine> = Map(),
}

pub fn parse(file: Str, text: Str) -> CalendarFile {
  claim if succeeds { result.periods.get(term_name) == result.calendar.term }
  claim if succeeds { loses_no_class(result.calendar) }

  var draft = Draft {}, mistakes = List<Remark>()
  for index, whole_line in text.trim_prefix("\u{feff}").lines() {
    line = whole_line.trim()
    if line.is_empty() or line.starts_with("#") { continue }

    place = Place { file, line: index + 1 }
    draft.read_line(line, place) catch e { mistakes.push(Remark { place, message: e.message }) }
  }

  remark.stop_if_any(mistakes)
  term = draft.periods.get(term_name) else fail missing_line(file, "term: 2027-01-11 to 2027-04-30")
  (meets_on, meets_place) = draft.meets_on else fail missing_line(file, "meets: Monday, Wednesday")
  extra_classes = draft.lines_of(:extra_class)
  calendar = Calendar {
    term,
    meets_on,
    weekend: draft.weekend?.0 else [:saturday, :sunday],
    holidays: draft.lines_of(:closed).map(line => line.span),
    canceled_classes: draft.lines_of(:no_class).map(line => line.span),
    extra_classes: extra_classes.map(line => line.span),
  }

  // Dropping a class in silence would shift the number of every meeting after it.
  if meets_on.first_where(weekday => calendar.weekend.has(weekday)) is some(weekday) {
    message = "the class meets on {weekday.title}, which is closed as part of the weekend. "
      + `Add or change the "weekend:" line`
    mistakes.push(Remark { place: meets_place, message })
  }

  for at, line in extra_classes {
    invariant if mistakes.is_empty() {
      (every weekday in meets_on { not calendar.weekend.has(weekday) })
        and every earlier in 0..at { meets_throughout(calendar, calendar.extra_classes[earlier]) }
    }

    if not meets_throughout(calendar, line.span) {
      message = "this extra class is outside the term, on a closed day or canceled"
      mistakes.push(Remark { place: line.place, message })
    }
  }

  remark.stop_if_any(mistakes)
  CalendarFile {
    calendar,
    periods: draft.periods,
    titles: draft.titles,
    dated_lines: draft.dated_lines,
    due_lines: draft.due_lines,
  }
}

fn meets_throughout(calendar: Calendar, span: Span) -> Bool {
  every day in span.first..span.last + 1 { calendar.is_a(:meeting, day) }
}

// Every extra class is a meeting, and so is every usual one in the term, unless it's called off.
spec fn loses_no_class(calendar: Calendar) -> Bool {
  every day: Day {
    is_usual = calendar.term.first <= day <= calendar.term.last
      and calendar.meets_on.has(days.weekday_of(day))
    is_called_off = covers(calendar.holidays, day) or covers(calendar.canceled_classes, day)
    if covers(calendar.extra_classes, day) or (is_usual and not is_called_off) {
      calendar.is_a(:meeting, day)
    }
  }
}

fn missing_line(file: Str, example: Str) -> remark.Mistakes {
  message = "the calendar needs a line such as \"{example}\""
  remark.Mistakes { remarks: [Remark { place: Place { file, line: 1 }, message }] }
}

fn Draft.read_line(edit self, line: Str, place: Place) {
  (label, after_colon) = line.cut(':')
  words = grammar.words_of(label)
  if words is ["due", ..] { return @add_due_line(line, place) }

  value = after_colon else fail unknown_label()
  match words {
    ["term"] => @add_period(term_name, :term, value, place)
    ["meets"] => set_weekdays(edit @meets_on, value, place)
    ["weekend"] => set_weekdays(edit @weekend, value, place)
    ["closed"] => @dated_lines.push(parse_line(:closed, value, place))
    ["closed", ..] => @add_period(grammar.parse_name(words[1..].join(" ")), :closed, value, place)
    ["period", ..] => @add_period(grammar.parse_name(words[1..].join(" ")), :period, value, place)
    ["no", "class"] => @dated_lines.push(parse_line(:no_class, value, place))
    ["extra", "class"] => @dated_lines.push(parse_line(:extra_class, value, place))
    else => fail unknown_label()
  }
}

fn unknown_label() -> Unreadable {
  Unreadable {
    message: "expected term, meets, weekend, closed, period, no class, extra class or due, "
      + "and a colon",
  }
}

fn Draft.check_is_undated(self, name: Str) {
  if @periods.has(name) { fail Unreadable { message: "\"{name}\" already has dates" } }
  if @due_lines.get(name) is some(first) {
    fail Unreadable { message: "\"{name}\" already has dates, at {first.place}" }
  }
}

fn Draft.add_due_line(edit self, line: Str, place: Place) {
  (label, value) = line.cut_last(':')  // A deadline's name may hold a colon.
  words = grammar.words_of(label)
  (["due", ..], some(day)) = (words[..], days.parse_day((value else "").trim()))
    else fail Unreadable {
      message: `expected a line such as "due proposal: 2027-01-29", with no range or title`,
    }

  name = grammar.parse_name(words[1..].join(" "))
  @check_is_undated(name)
  @due_lines[name] = DueLine { day, place }
}

fn Draft.add_period(edit self, name: Str, kind: LineKind, value: Str, place: Place) {
  @check_is_undated(name)
  line = parse_line(kind, value, place)
  @periods[name] = line.span
  if line.title is some(text) { @titles[name] = text }
  @dated_lines.push(line)
}

fn Draft.lines_of(self, kind: LineKind) -> List<DatedLine> {
  @dated_lines.filter(line => line.kind == kind)
}

fn parse_line(kind: LineKind, value: Str, place: Place) -> DatedLine {
  (span, title) = parse_dates(value)
  DatedLine { kind, span, title, place }
}

fn set_weekdays(edit setting: (List<Weekday>, Place)?, value: Str, place: Place) {
  if setting is not none {
    fail Unreadable { message: "these weekdays were already given" }
  }

  words = grammar.words_of(value.replace(",", " ")).filter(word => word != "and")
  if words.is_empty() {
    fail Unreadable { message: "expected some weekdays, or \"none\"" }
  }

  var weekdays = List<Weekday>()
  if words is not ["none"] {
    for word in words {
      weekday = days.parse_weekday(word)
        else fail Unreadable { message: "\"{word}\" isn't a weekday" }
      weekdays.push(weekday)
    }
  }

  setting = (weekdays, place)
}

// Reads one date or a range, and the quoted title that may follow.
fn parse_dates(value: Str) -> (Span, Str?) {
  (dates, after_quote) = value.cut('"')
  (start, end) = dates.cut_text(" to ")
  (first, last) = (parse_day(start), parse_day(end else start))
  if last < first {
    fail Unreadable { message: "these dates end before they start" }
  }

  quoted = after_quote else return (Span { first, last }, none)
  (title, some(rest)) = quoted.cut('"')
    else fail Unreadable { message: "expected a quote at the end of the line" }
  if not rest.is_empty() {
    fail Unreadable {
      message: "a line holds one date or range, and ends with its title's second quote",
    }
  }

  (Span { first, last }, title)
}

fn parse_day(text: Str) -> Day {
  days.parse_day(text.trim())
    else fail Unreadable { message: "\"{text.trim()}\" isn't a date such as 2027-01-11" }
}
