import ./helpers { outcome_of, short_term }

// A plan with a line for each row mark, whose row is the first word after any colon and its date.
fn plan_of(marks: [Str]) -> Text {
  rows = marks.map(mark => {
    label = mark.trim_prefix("lesson:").words().first() else panic("a mark has a word")
    `{{` + mark + `}}` + label.trim_suffix(",") + ` {{this day, short}}` + "\n"
  })

  rows.join("") + `{{end plan}}`
}

// The rows as they're written, or else the mistakes.
fn rows_of(marks: [Str]) -> List<Text> {
  outcome_of([plan_of(marks)]).flat_map(text => text.lines().map(line => "{line}"))
}

test "held lessons are written in order of date, with spare rows between" {
  expect rows_of(["lesson: b = last meeting", "spare row", "lesson: a = 2 meetings before b"])
    == ["spare Jan 11", "spare Jan 13", "a Jan 20", "spare Jan 25", "b Jan 27"]
}

test "a lesson is held to one meeting, which has no other" {
  expect rows_of([
    "spare row",
    "lesson: a = Monday of week 2",
    "lesson: b = meeting 1 to meeting 2",
    "lesson: c = meeting 3",
    "lesson: d = Wednesday of week 2",
    "lesson: e = meeting 6",
  ])
    == [
      `1:2: "a" is held to Monday, January 18, which isn't a meeting`,
      `1:3: "b" is held to January 11–13, which isn't a meeting`,
      `1:5: "d" and "c" are both held to Wednesday, January 20`,
      `1:6: the plan can't be laid out, as "e" has no date`,
      `1:6: this calendar has no such date`,
    ]
}

test "with no spare row, a meeting that's left over is a mistake" {
  expect rows_of(["lesson: a = meeting 2", "lesson: b = meeting 3", "lesson: c = meeting 5"])
    == [`1:1: 2 meetings are left over (Jan 11, Jan 25). Add a lesson for each, or a {{spare row}}`]
}

test "a lesson is an event, in any handout, and its row can define others" {
  plan = `{{lesson: The Guest = meeting 3}}{{deadline notes = guest}}{{spare row}}{{end plan}}`
  expect outcome_of([`{{guest, short}} {{day after notes, short}}`, plan])
    == ["Jan 20 Jan 21", "Wednesday, January 20"]
  expect outcome_of([`{{guest = meeting 1}}`, plan]) == [`2:1: "guest" is already defined at 1:1`]
}

test "flowing lessons take the earliest meetings that aren't held, in the order written" {
  expect rows_of(["spare row", "lesson: c", "lesson: a", "lesson: guest = meeting 2", "lesson: b"])
    == ["c Jan 11", "guest Jan 13", "a Jan 20", "b Jan 25", "spare Jan 27"]
}

test "the mistake says how many too few meetings there are" {
  flowing: List<Str> = [
    "lesson: a", "lesson: b", "lesson: c", "lesson: d", "lesson: e", "lesson: f",
  ]
  expect rows_of(flowing + ["lesson: g = meeting 1"])
    == ["1:1: the term has 2 too few meetings for the plan's lessons"]
}

test "dates follow a flowing lesson, in any handout" {
  expect outcome_of([
    `{{day after report, short}} {{deadline report = a week after a, later if closed, short}}`,
    `{{lesson: a}}{{a, short}}{{spare row}}{{end plan}}`,
  ]) == ["Jan 20 Jan 19", "Jan 11"]
}

test "a flowing lesson's name is defined once" {
  expect rows_of(["lesson: a", "lesson: The A"]) == [`1:2: "a" is already defined at 1:1`]
  expect outcome_of([plan_of(["lesson: a", "spare row"])], "{short_term}\nperiod a: 2027-01-11")
    == [`1:1: "a" is already defined in the calendar`]
}

test "a held lesson that depends on a flowing one is a circle, whatever else is wrong" {
  expect rows_of(["lesson: a = meeting 9", "lesson: b = meeting after c", "lesson: c", "spare row"])
    == [
      `1:1: the plan can't be laid out, as "a" has no date`,
      `1:1: this calendar has no such date`,
      `1:2: circular definition: b -> c -> b`,
      `1:2: the plan can't be laid out, as "b" has no date`,
      `1:2: this depends on "c", which has no date`,
    ]
}

test "just enough optional lessons are dropped, last first" {
  marks: List<Str> = ["lesson: a, optional", "lesson: b", "lesson: c, Optional", "lesson: d"]
  expect rows_of(marks + ["spare row"])
    == ["a Jan 11", "b Jan 13", "c Jan 20", "d Jan 25", "spare Jan 27"]
  expect rows_of(marks + ["lesson: e"])
    == ["a Jan 11", "b Jan 13", "c Jan 20", "d Jan 25", "e Jan 27"]
  expect rows_of(marks + ["lesson: e", "lesson: f = meeting 1", "spare row"])
    == ["f Jan 11", "a Jan 13", "b Jan 20", "d Jan 25", "e Jan 27"]
  expect rows_of(marks + ["lesson: e", "lesson: f", "lesson: g"])
    == ["b Jan 11", "d Jan 13", "e Jan 20", "f Jan 25", "g Jan 27"]
}

const one_meeting = "term: 2027-01-11\nmeets: Monday"

test "the marks in a dropped lesson's row need no dates" {
  rows = `{{lesson: b, optional}}{{c}}{{meeting 9}}{{finals}}{{lesson: c, optional}}{{b}}`
  expect outcome_of([rows + `{{lesson: a}}{{a, short}}{{end plan}}`], one_meeting) == ["Jan 11"]
}

test "any other mark that needs a dropped lesson is a mistake that names it" {
  (mark, names) = each(
    (`{{b, hidden}}`, `"b"`),
    (`{{a to the day after c}}`, `"c"`),
    (`{{b to c}}`, `"b" and "c"`),
  )
  (first, dropped) = (`{{lesson: a}}`, `{{lesson: b, optional}}{{lesson: c, optional}}`)
  text = each(
    mark + first + dropped + `{{end plan}}`,
    dropped + first + mark + `{{end plan}}`,
    first + dropped + `{{spare row}}` + mark + `{{end plan}}`,
    first + dropped + `{{end plan}}` + mark,
  )
  expect outcome_of([text], one_meeting) == ["1:1: this depends on {names}, which this term drops"]
}

test "work can't be assigned at a dropped lesson" {
  plan = `{{lesson: a}}{{lesson: b, optional}}{{end plan}}`
  expect outcome_of([plan, `{{deadline essay = a, assigned b}}`], one_meeting)
    == [`2:1: this depends on "b", which this term drops`]
}
