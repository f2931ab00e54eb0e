import ./helpers { outcome_of, short_term }

test "a spare row is repeated for each meeting, and the text around the plan is kept" {
  expect outcome_of([`<{{spare row}}{{this number}}. {{this day, short}};{{end plan}}>`])
    == ["<1. Jan 11;2. Jan 13;3. Jan 20;4. Jan 25;5. Jan 27;>"]
}

test "a row is for a day that the class really meets, in any date style" {
  calendar = "{short_term}\nno class: 2027-01-12 to 2027-01-25\nextra class: 2027-01-26"
  expect outcome_of([`{{Spare  Row}}{{this day}}={{This day, ISO}};{{end the plan}}`], calendar)
    == [
      "Monday, January 11=2027-01-11;Tuesday, January 26=2027-01-26;Wednesday, January 27=2027-01-27;",
    ]
}

test "ordinary marks and escapes work in a row" {
  expect outcome_of([`{{x = meeting 2, hidden}}{{spare row}}\{{ {{x, short}}{{end plan}}`])
    == [`{{ Jan 13`.repeat(5)]
}

test "a mistake in a row is listed once, however many times the row is written" {
  calendar = each(short_term, "term: 2027-01-11\nmeets: none")
  expect outcome_of([`{{spare row}}{{meeting 6}}{{end plan}}`], calendar)
    == ["1:1: this calendar has no such date"]
}

test "an off row is for each usual class day that's lost, with the first title that covers it" {
  calendar = """
    term: 2027-01-11 to 2027-02-01
    meets: Monday, Wednesday
    period exams: 2027-01-11 to 2027-02-01 "Exams"
    closed: 2027-01-04 to 2027-01-11
    no class: 2027-01-18 to 2027-01-25
    no class: 2027-01-20 "Conference"
    closed break: 2027-01-19 to 2027-01-25 "Winter Break"
    closed: 2027-01-25 "Founders Day"
    extra class: 2027-01-29
    closed: 2027-02-01 to 2027-02-03 "Snow"
    """
  off = `{{off row}}{{this number}}-{{this day, short}}: {{this title}};`
  spare = `{{spare row}}{{this number}}-{{this day, short}};`
  expect outcome_of([off + spare + `{{end plan}}`], calendar)[0].split(';').list() == [
    "-Jan 11: No class",
    "1-Jan 13",
    "-Jan 18: No class",
    "-Jan 20: Conference",
    "-Jan 25: Winter Break",
    "2-Jan 27",
    "3-Jan 29",
    "-Feb 1: Snow",
    "",
  ]
}

test "a deadline is in the last row by its date that lists any, or else in the first" {
  rows = `{{lesson: a}}a;{{lesson: b}}b {{this due}};{{lesson: c}}c;{{lesson: d}}d {{this due}};`
    + `{{lesson: e}}e;{{lesson: dropped, optional}}{{this due}}{{spare row}}{{this due}}`
  work = `{{deadline z = 9 days after e}} {{deadline y = c}} {{deadline x = a}} {{party = d}}`
    + `{{deadline w = d}} {{deadline v = Sunday of week 2, later if closed}}`
  expect outcome_of([rows + `{{end plan}}`, work])[0]
    == "a;b x (Jan 11), y (Jan 20);c;d w (Jan 25), v (Jan 25), z (Feb 5);e;"
}

test "a deadline is listed as its definition spells it, on one line" {
  (label, spelled) = each(
    ("deadline UX Report", "UX Report"),
    ("The DEADLINE\u{a0}The  Big\r\n Exposé ", "The Big Exposé"),
    ("deadline Deadline for the draft", "Deadline for the draft"),
  )
  plan = `{{lesson: a}}{{this due}}{{spare row}}{{end plan}}`
  expect outcome_of([plan, `{{` + label + `= a}}`])[0] == "{spelled} (Jan 11)"
}
