import ./helpers { outcome_of, spring_text }

test "an event that moved has the same date in every handout, and others follow it" {
  texts: List<Text> = [
    `Due {{the Proposal}}; back {{a week after the proposal, plain}}.`,
    `By {{deadline proposal = Monday of week 2, later if closed}}!`,
    `{{demos = meeting 28 to meeting 29, hidden}}{{proposal, iso}} {{demos}}`,
  ]
  expect outcome_of(texts, spring_text) == [
    "Due Tuesday, January 19; back January 26.",
    "By Tuesday, January 19!",
    "2027-01-19 April 26–28",
  ]
}

test "a date with no name moves only if it says to" {
  monday = `{{Monday of week 2, short`
  texts: List<Text> = [
    monday + `}}`,
    monday + `, earlier if closed}}`,
    monday + `, later if closed}}`,
    monday + `, stay if closed}}`,
  ]
  expect outcome_of(texts, spring_text) == ["Jan 18", "Jan 15", "Jan 19", "Jan 18"]
}

expect outcome_of([`{{term, title}}: {{break, title}} is {{break}}`], spring_text)
  == ["Spring 2027: Spring Break is March 8–12"]

test "a mark can be the argument of a LaTeX command" {
  texts: List<Text> = [
    `\textbf{{{deadline proposal = Monday of week 2, later if closed}}} or so`,
    `\date{{{proposal, short}}}`,
  ]
  expect outcome_of(texts, spring_text) == [`\textbf{Tuesday, January 19} or so`, `\date{Jan 19}`]
}

test "a deadline is still one after any kind of space" {
  space = each("\u{202f}", "\u{2009}", "\u{3000}")
  expect outcome_of([`{{deadline` + space + `essay = Monday of week 2}}`], spring_text) == [
    `1:1: this deadline lands on Monday, January 18, which is closed. `
      + `Add "earlier if closed", "later if closed" or "stay if closed"`,
  ]
}

test "a circle is named, and so is each mark that it leaves without a date" {
  expect outcome_of([`{{a = day after b}}`, `{{b = day before a}}`, `{{b, hidden}}`], spring_text)
    == [
      `1:1: circular definition: a -> b -> a`,
      `1:1: this depends on "b", which has no date`,
      `2:1: this depends on "a", which has no date`,
      `3:1: this depends on "b", which has no date`,
    ]
}

test "a name is defined once" {
  expect outcome_of([`{{a = week 1}}`, `{{The A = week 2}}`], spring_text)
    == [`2:1: "a" is already defined at 1:1`]
  expect outcome_of([`{{break = week 1}}`], spring_text)
    == [`1:1: "break" is already defined in the calendar`]
}

test "each mark without a date says why" {
  texts: List<Text> = [
    `{{day after the propsal}}`,
    `{{meeting 30}}`,
    `{{meeting 2 to meeting 1}}`,
    `{{deadline a = week 3}}`,
    `{{deadline b = Monday of week 2}}`,
    `{{finals, title}}`,
    `{{deadline c = meeting 2, assigned kickof}}`,
    `{{deadline d = meeting 2, assigned week 20}}`,
  ]
  expect outcome_of(texts, spring_text) == [
    `1:1: "propsal" isn't a date phrase, and nothing has that name`,
    `2:1: this calendar has no such date`,
    `3:1: this range runs backwards, from Wednesday, January 13 to Monday, January 11`,
    `4:1: this has to be a single day, but it's January 25–31`,
    `5:1: this deadline lands on Monday, January 18, which is closed. `
      + `Add "earlier if closed", "later if closed" or "stay if closed"`,
    `6:1: the calendar gives this no title`,
    `7:1: "kickof" isn't a date phrase, and nothing has that name`,
    `8:1: this calendar has no such date`,
  ]
}

const essay_is_set = spring_text + "\ndue essay: 2027-01-20"

test "a set deadline keeps its clauses, whatever its phrase is" {
  phrase = each("week 3", "meeting 2 to meeting 1", "day after nothing", "Saturday of week 1")
  essay = `{{deadline essay = ` + phrase
  expect outcome_of([essay + `, iso}}`], essay_is_set) == ["2027-01-20"]
  expect outcome_of([essay + `, assigned week 20}}`], essay_is_set)
    == ["1:1: this calendar has no such date"]
}

test "a held lesson follows a set deadline" {
  plan = `{{lesson: critique = meeting after essay}}{{this day, iso}}{{spare row}}{{end plan}}`
  expect outcome_of([plan, `{{deadline essay = meeting 1, short}}`], essay_is_set)
    == ["2027-01-25", "Jan 20"]
}

test "a due line doesn't define a name, or set a lesson" {
  stray = `cal:6: "essay" isn't the name of a deadline`
  expect outcome_of([`{{essay}}`], essay_is_set)
    == [`1:1: "essay" isn't a date phrase, and nothing has that name`, stray]
  lesson = each(`{{lesson: essay}}`, `{{lesson: essay = meeting 1}}`)
  expect outcome_of([lesson + `{{spare row}}{{end plan}}`], essay_is_set) == [stray]
}

test "a due line neither hides a circle nor dates what depends on one" {
  marks: List<Text> = [
    `{{deadline essay = day after draft}}`,
    `{{deadline draft = day before essay}}`,
    `{{deadline notes = day after draft}}`,
    `{{deadline exam = meeting 99}}`,
  ]
  expect outcome_of(marks, essay_is_set + "\ndue notes: 2027-01-21\ndue exam: 2027-01-22") == [
    `1:1: circular definition: essay -> draft -> essay`,
    `1:1: this depends on "draft", which has no date`,
    `2:1: this depends on "essay", which has no date`,
    `3:1: this depends on "draft", which has no date`,
  ]
}
