import ./helpers { outcome_of }

test "a course has one plan, with one spare row" {
  plan = `{{spare row}}{{end plan}}`
  second = "this is a second"
  expect outcome_of([plan, plan])
    == ["2:1: {second} plan. The first is at 1:1", "2:1: {second} spare row. The first is at 1:1"]
  expect outcome_of([plan + "\n" + plan])
    == ["1:2: {second} plan. The first is at 1:1", "1:2: {second} spare row. The first is at 1:1"]
  expect outcome_of([`{{spare row}}` + "\n" + plan])
    == ["1:2: {second} spare row. The first is at 1:1"]
}

test "a plan has one off row" {
  expect outcome_of([`{{off row}}{{spare row}}` + "\n" + `{{off row}}{{end plan}}`])
    == ["1:2: this is a second off row. The first is at 1:1"]
}

test "a plan ends once, in its own handout" {
  expect outcome_of([`{{spare row}}`, `{{end plan}}`])
    == [`1:1: this plan has no {{end plan}} in its handout`, "2:1: there's no plan here to end"]
  expect outcome_of([`{{spare row}}{{end plan}}{{end plan}}`])
    == ["1:1: there's no plan here to end"]
}

test "a \"this\" mark is a mistake outside a row" {
  mark = each(`{{this day}}`, `{{this number}}`, `{{this due}}`)
  plan = `{{spare row}}{{end plan}}`
  expect outcome_of([each(copy mark, mark + plan, plan + mark)])
    == ["1:1: this mark only works in a row of the plan"]
}

test "only an off row has a title" {
  start = each("", `{{lesson: a}}`, `{{off row}}{{lesson: a}}`, `{{off row}}{{spare row}}`)
  expect outcome_of([start + `{{this title}}{{lesson: b}}{{end plan}}`])
    == ["1:1: this mark only works in an off row"]
}

test "no event is defined in a row that may be left out or repeated" {
  row = each(`{{spare row}}`, `{{off row}}`, `{{lesson: a, optional}}`)
  expect outcome_of([row + `{{quiz = meeting 1}}{{end plan}}`])
    == [`1:1: "quiz" can't be defined in a row that may be left out or repeated`]
}

const marks: List<Text> = [
  `{{lesson: a}}`,
  `{{lesson: b = meeting 1}}`,
  `{{lesson: c, optional}}`,
  `{{spare row}}`,
  `{{off row}}`,
  `{{end plan}}`,
  `{{this due}}`,
  `{{deadline d = c}}`,
]

test "any few of the plan's marks, in one handout or two, are refused or leave no mark" {
  picked = List.filled_by(4, _ => marks[each(0..marks.size)])
  for cut in 0..=picked.size {
    texts: List<Text> = [picked[..cut].join(""), picked[cut..].join("")]
    found = outcome_of(texts)
    expect found.all(line => line.starts_with("1:1: ") or line.starts_with("2:1: "))
      or (found.size == 2 and found.all(text => not text.contains(`{{`)))
  }
}
