// Reads date phrases. A phrase is some steps and then a name, or two of those joined by "to":
//
//     [two days before] [the last meeting of] [the term]
import unicode
import ./calendar { Kind }
import ./days
import ./phrase { Count, Phrase, Route, Step, term_name }
import ./plan_mark

// The failure of every parser in this program. Its caller knows the file and the line.
pub data Unreadable { message: Text }

const cardinals: List<Text> = [
  "one", "two", "three", "four", "five", "six", "seven", "eight", "nine", "ten", "eleven", "twelve",
  "thirteen", "fourteen", "fifteen", "sixteen", "seventeen", "eighteen", "nineteen", "twenty",
]

const ordinals: List<Text> = [
  "first", "second", "third", "fourth", "fifth", "sixth", "seventh", "eighth", "ninth", "tenth",
  "eleventh", "twelfth", "thirteenth", "fourteenth", "fifteenth", "sixteenth", "seventeenth",
  "eighteenth", "nineteenth", "twentieth",
]

// Case, spacing and "the" never matter. Word processors leave no-break spaces in pasted text.
pub fn words_of(text: Str) -> List<Text> {
  unicode.words(unicode.name_key(text)).filter(word => word != "the").map(word => "{word}")
}

pub fn parse_phrase(text: Str) -> Phrase {
  words = words_of(text)
  if words.find("to") is some(at) {
    return Phrase { start: parse_route(words[..at]), end: parse_route(words[at + 1..]) }
  }

  route = parse_route(words)
  Phrase { start: route, end: route }
}

// A name is refused if a mark that held it would be read as something else.
pub fn parse_name(text: Str) -> Text {
  name = words_of(text).join(" ")
  if name.is_empty() { fail Unreadable { message: "a name is missing" } }
  if name == term_name
      or name.has(',')
      or name.has('=')
      or name.words().has("to")
      or plan_mark.is_reserved(name)
      or parse_phrase(name) != Phrase.of_name(name) {
    fail Unreadable { message: "\"{name}\" can't be a name, as it means something else in a mark" }
  }

  name
}

fn parse_route(words: [Text]) -> Route {
  var steps = List<Step>(), at = 0
  while leading_steps(words[at..]) is some((found, word_count)) {
    steps.append(found)
    at += word_count
  }

  if at == words.size { fail Unreadable { message: "a date or a name is missing" } }
  var anchor = words[at..].join(" ")
  if steps_into_term(words[at..]) is some(found) {
    steps.append(found)
    anchor = term_name
  }

  // English names the last step first, and so do the lists that the functions below return.
  Route { anchor, steps: steps.reversed() }
}

// Reads up to the first "of", "after" or "before", and also returns how many words that was.
// Returns none if they aren't a step, as in the name "proof of concept".
fn leading_steps(words: [Text]) -> (List<Step>, Int)? {
  at = try words.find_where(word => word is "of" | "after" | "before")
  steps = if words[at] == "of" {
    steps_within(words[..at])
  } else {
    steps_away(words[..at], is_after: words[at] == "after")
  }

  (try steps, at + 1)
}

// "fifth meeting", "meeting 5" or "week 3", with "of the term" left unsaid.
fn steps_into_term(words: [Text]) -> List<Step>? {
  match words {
    ["meeting" | "class", number] => [:nth(try cardinal(number), :meeting)]
    ["week", number] => [:nth_week(try cardinal(number))]
    [_, _, ..] => steps_within(words)
    else => none
  }
}

// The words before "of".
fn steps_within(words: [Text]) -> List<Step>? {
  match words {
    [] => none
    ["start"] => [:nth(1, :any_day)]
    ["end"] => [:nth_last(1, :any_day)]
    ["week"] => [:whole_week]
    [weekday] => [:nth(1, :weekday(try days.parse_weekday(weekday)))]
    ["last", "week"] => [:whole_week, :nth_last(1, :teaching_day)]
    [position, "week"] => [:nth_week(try ordinal(position))]
    [position, ..] => {
      kind = try parse_kind(words[1..])
      if ordinal(position) is some(n) { return [:nth(n, kind)] }
      [:nth_last(try ordinal_from_end(position), kind)]
    }
  }
}

// The words before "after" or "before".
fn steps_away(words: [Text], is_after: Bool) -> List<Step>? {
  is_inclusive = words.last_items(2) is ["on", "or"]

  // If the day itself counted as the first of seven, a week would come out a day short.
  if is_inclusive and words.any(word => word is "week" | "weeks") { return none }

  (n, kind) = try distance(if is_inclusive { words[..words.size - 2] } else { words }, is_after)
  var steps: List<Step> = [if is_after { :after(n, kind) } else { :before(n, kind) }]

  // Backing up by a day first lets the day itself count, or every day of a range.
  if is_inclusive {
    steps.push(if is_after { :before(1, :any_day) } else { :after(1, :any_day) })
  }

  steps
}

// "two weeks", "3 working days", "second meeting", "next Friday", "last class" or just "day".
fn distance(words: [Text], is_after: Bool) -> (Count, Kind)? {
  if parse_kind(words) is some(kind) { return (1, kind) }

  match words {
    [] => none
    [number, "week" | "weeks"] => (try (try cardinal(number)).checked_mul(7), :any_day)
    ["next", ..] if is_after => (1, try parse_kind(words[1..]))
    [position, ..] if not is_after and ordinal_from_end(position) is some(n) =>
      (n, try parse_kind(words[1..]))
    [number, ..] => (try (cardinal(number) else ordinal(number)), try parse_kind(words[1..]))
  }
}

fn parse_kind(words: [Text]) -> Kind? {
  match words {
    ["day" | "days"] => :any_day
    ["working", "day" | "days"] => :working_day
    ["teaching", "day" | "days"] => :teaching_day
    ["meeting" | "meetings" | "class" | "classes"] => :meeting
    [weekday] => :weekday(try days.parse_weekday(weekday))
    else => none
  }
}

fn cardinal(word: Str) -> Count? {
  if word == "a" { return 1 }
  if cardinals.find(word) is some(at) { return at + 1 }
  Count.of(try word.parse_digits(10))
}

fn ordinal(word: Str) -> Count? {
  if ordinals.find(word) is some(at) { return at + 1 }
  suffix = word.last_bytes(2)
  if suffix is not ("st" | "nd" | "rd" | "th") { return none }
  Count.of(try word.trim_suffix(suffix).parse_digits(10))
}

fn ordinal_from_end(word: Str) -> Count? {
  if word == "last" { 1 } else { ordinal(try word.strip_suffix("-to-last")) }
}
