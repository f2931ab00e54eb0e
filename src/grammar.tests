import ./days { Span }
import ./helpers { on, spring, spring_break }
import ./wording

// The proposal is on a Wednesday, when the class meets.
fn dates_of(name: Str) -> Span {
  match name {
    "term" => spring().term
    "break" => spring_break()
    "proposal" => on("2027-01-27")
    else => panic("read as an unknown name")
  }
}

fn meaning(text: Str) -> Text {
  parsed = parse_phrase(text)
  match parsed.evaluate(spring(), dates_of(parsed.start.anchor), dates_of(parsed.end.anchor)) {
    :dated(dates) => wording.span_text(dates, :short)
    :backwards(_, _) => "backwards"
    else => "no date"
  }
}

test "meetings and weeks are counted in the term" {
  expect meaning(each("the fifth meeting", "5th class", "Meeting  5", "fifth meeting of the term"))
    == "Jan 27"
  expect meaning("last meeting") == "Apr 28"
  expect meaning("second-to-last meeting") == "Apr 26"
  expect meaning(each("week 9", "ninth week", "week\u{a0}nine")) == "Mar 15–21"
  expect meaning("last week") == "Apr 26 – May 2"
  expect meaning("Friday of week 3") == "Jan 29"
  expect meaning("first meeting of week 2") == "Jan 20"
}

test "a distance is counted from a named date" {
  expect meaning(each("a week after the proposal", "7 days after proposal")) == "Feb 3"
  expect meaning("two weeks before the proposal") == "Jan 13"
  expect meaning("7 working days before the proposal") == "Jan 15"
  expect meaning(each("meeting after proposal", "next meeting after proposal")) == "Feb 1"
  expect meaning("first meeting on or after the proposal") == "Jan 27"
  expect meaning("Wednesday on or before the proposal") == "Jan 27"
  expect meaning("Wednesday before the proposal") == "Jan 20"
  expect meaning("day before Friday of the week of the proposal") == "Jan 28"
}

test "a break is counted from its nearer end" {
  expect meaning("the last teaching day before the break") == "Mar 5"
  expect meaning("the last meeting before the break") == "Mar 3"
  expect meaning("second-to-last meeting before the break") == "Mar 1"
  expect meaning("second meeting after the break") == "Mar 17"
  expect meaning("start of break") == "Mar 8" and meaning("end of break") == "Mar 12"
}

test "\"on or after\" a range counts from its first day, and \"on or before\" from its last" {
  expect meaning("day on or after the break") == "Mar 8"
  expect meaning("day on or before the break") == "Mar 12"
  expect meaning("Wednesday on or after the break") == "Mar 10"
  expect meaning("Wednesday on or before the break") == "Mar 10"
  expect meaning("second meeting on or after week 3") == "Jan 27"
  expect meaning("second-to-last meeting on or before week 3") == "Jan 25"

  // The count goes on past the range's other end.
  expect meaning("meeting on or after the break") == "Mar 15"
  expect meaning("meeting on or before the break") == "Mar 3"

  // Without "on or", the range itself is left out.
  expect meaning("Wednesday after the break") == "Mar 17"
  expect meaning("Wednesday before the break") == "Mar 3"
}

test "a range runs forward" {
  expect meaning("proposal to 2 days after proposal") == "Jan 27–29"
  expect meaning("week 1 to break") == "Jan 11 – Mar 12"
  expect meaning("break to proposal") == "backwards"
}

test "a day that the calendar lacks isn't invented" {
  expect meaning(
    each("30th meeting", "week 16", "first meeting of break", "meeting after last meeting")
  ) == "no date"
}

test "a phrase has to end in a name" {
  expect parse_phrase(each("", "the", "a week after", "proposal to")) fails Unreadable { .. }
}

test "words that make no step are left as a name, which will be reported as unknown" {
  text = each(
    "week after break",
    "0 days after x",
    "last day after x",
    "9000000000000000000 weeks after x",
  )
  expect parse_phrase(text) == Phrase.of_name(text)
}

test "weeks can't be counted \"on or after\" a day, which would make one six days long" {
  text = each("a week on or after proposal", "2 weeks on or before proposal")
  expect parse_phrase(text) == Phrase.of_name(text)
}

test "whole weeks from a Wednesday end on a Wednesday, however they're worded" {
  count = each("", "a", "one", "2", "three", "first", "2nd", "next", "last", "second-to-last")
  unit = each("week", "weeks")
  way = each("after", "before", "on or after", "on or before")
  parsed = parse_phrase("{count} {unit} {way} the proposal")
  if parsed.start.anchor != "proposal" { return }  // It will be reported as an unknown name.

  proposal = dates_of("proposal")
  expect parsed.evaluate(spring(), proposal, proposal) is :dated(date)
    and date.is_one_day()
    and days.weekday_of(date.first) == :wednesday
}

test "every kind of space parts two words" {
  for code in 0..0x11_0000 {
    if Char.of(u32(code)) is some(c) and c.is_space() {
      expect words_of("{c}work{c}{c}plan{c}") == ["work", "plan"]
    }
  }
}

test "a name can be any words that aren't a phrase" {
  expect parse_name(" The  Proof of Concept ") == "proof of concept"
  expect parse_name("First Draft") == "first draft" and parse_name("EXPOSÉ") == "exposé"
  expect parse_name(
    each("", "term", "week 3", "first meeting", "a to b", "a, b")
  ) fails Unreadable { .. }
}
