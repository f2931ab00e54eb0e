import ./helpers { outcome_of, short_term }

test "only \"this day\" takes a clause, and only a date style" {
  mark = each(
    "spare row, optional",
    "off row, short",
    "end plan,",
    "this number, short",
    "this title, title",
    "this due, long",
  )
  expect outcome_of([`{{` + mark + `}}`]) == ["1:1: this mark can't have a clause"]

  clause = each("title", "hidden", "later if closed", "short, long")
  expect outcome_of([`{{this day, ` + clause + `}}`])
    == ["1:1: \"{clause}\" isn't a date style, such as \"short\""]
}

test "the plan's marks can't be names, in a handout or the calendar" {
  name =
    each("spare row", "off row", "end plan", "this day", "this number", "this title", "this due")
  message = "\"{name}\" can't be a name, as it means something else in a mark"
  expect outcome_of([`{{The ` + name + ` = meeting 1}}`]) == ["1:1: {message}"]
  expect outcome_of([`{{lesson: ` + name + ` = meeting 1}}`]) == ["1:1: {message}"]
  expect outcome_of([], "{short_term}\nperiod {name}: 2027-01-12") == ["cal:4: {message}"]
}

test "a name can't begin as a lesson's mark does" {
  expect outcome_of([`{{deadline lesson: notes = meeting 1}}`])
    == [`1:1: "lesson: notes" can't be a name, as it means something else in a mark`]
}

test "a lesson's only clause is \"optional\", and a held one has none" {
  clause = each("later if closed", "short", "", "optional, optional", "optional = meeting 1")
  rest = each(", {clause}", " = meeting 1, {clause}", " = meeting 1, optional")
  expect outcome_of([`{{lesson: guest` + rest + `}}`])
    == [`1:1: a lesson can have a date, or say "optional", but nothing more`]
}

test "without its colon, \"lesson\" is a word like any other" {
  expect outcome_of([`{{lesson = meeting 1, short}} {{lesson 2: color = day after lesson, short}}`])
    == ["Jan 11 Jan 12"]
}
