import ./helpers { escaped }

fn mistakes_in(text: Str) -> List<Text> {
  parse("a", text).pieces
    .filter_map(piece => if piece is :unreadable(why) { some("{why}") } else { none })
}

test "reads each part of a mark, even across lines" {
  text = "Due\n"
    + `{{Deadline First Draft = a week`
    + "\n"
    + `after the proposal, later if closed, assigned meeting 4, short}}.`
  mark = Mark {
    place: Place { file: "a", line: 2 },
    defines: "first draft",
    timing: Timing {
      phrase: grammar.parse_phrase("7 days after proposal"),
      if_closed: :later,
      is_deadline: true,
    },
    assigned: grammar.parse_phrase("fourth meeting"),
    display: :date(:short),
    spelling: "First Draft",
  }

  expect parse("a", text).pieces == [:prose("Due\n"), :mark(mark), :prose(".")]
}

expect parse("a", `m = \{{1}, {2}};`).pieces == [:prose(`m = {{`), :prose(`1}, {2}};`)]

// The prose, with an X for each mark and a ? for each mistake.
fn outline(text: Str) -> Text {
  parts = parse("a", text).pieces.map(piece => match piece {
    :prose(prose) => "{prose}"
    :mark(_) | :plan_mark(_, _) => "X"
    :unreadable(_) => "?"
  })

  parts.join("")
}

test "only an odd backslash before just two braces is an escape, and every other is kept" {
  before = each("", "a", `\ `, `{`, `{{y}}`)
  (shown, pairs) = (outline(before), `\\`.repeat(each(0..4)))
  expect outline(before + pairs + `\{{x}}`) == shown + pairs + `{{x}}`
  expect outline(before + pairs + `\\{{x}}`) == shown + pairs + `\\X`
  expect outline(before + pairs + `\{{{x}}\}`) == shown + pairs + `\{X\}`
  expect outline(before + pairs + `\\{{{x}}}`) == shown + pairs + `\\{X}`
  expect outline(before + pairs + `\{{{{x}}`).contains("?")
}

test "reports every bad mark, with its line" {
  lines: List<Text> = [
    `{{week`,
    `3}} {{}}`,
    `{{open {{x, soon}}`,
    `{{deadline x = y, later if closed, earlier if closed}}`,
    `{{x, later if closed}}`,
    `{{x = y, assigned z}}`,
    `{{deadline = y}}`,
    `{{x, short, long}}`,
  ]
  expect mistakes_in(lines.join("\n")) == [
    `a:2: a date or a name is missing`,
    `a:3: this mark has no }}. For plain braces, write \{{`,
    `a:3: "soon" isn't a style, or a direction such as "later if closed"`,
    `a:4: this mark has two directions`,
    `a:5: only the mark that defines "x" can say how it moves`,
    `a:6: only a deadline can be assigned`,
    `a:7: a name is missing`,
    `a:8: this mark has two styles`,
  ]
}

test "a mark that lacks a brace doesn't take the prose after it for a name" {
  expect mistakes_in(`Due {{proposal}. Let \emph{\bf{n = meeting 2}}.`)
    == [`a:1: this mark has no }}. For plain braces, write \{{`]
}

test "\"deadline\" with anything stuck to it isn't taken for part of a name" {
  label = each(
    "deadline: x",
    "deadline~x",
    "deadline&nbsp;x",
    "**Deadline** x",
    "\n> deadline x",
    "deadline\u{301} x",
  )
  expect mistakes_in(`{{` + label + ` = meeting 1}}`)
    == [`a:1: to define a deadline, write just "deadline", a space and its name`]
}

test "any prose around a mark is kept exactly" (before: Text, after: Text) {
  (some(start), some(end)) = (escaped(before), escaped(after)) else return
  expect outline(start + ` {{x}} ` + end) == "{before} X {after}"
}

test "any mix of backslashes and braces is kept exactly, if it can be written" {
  prose = List.filled_by(each(0..=6), _ => each(`\`, `{`, `}`)).join("")
  text = escaped(prose) else return
  expect outline(text) == prose
}
