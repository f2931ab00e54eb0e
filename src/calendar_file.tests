import ./helpers { on, span, spring, spring_break, spring_text }

fn mistakes_in(text: Str) -> List<Text> {
  _ = parse("cal", text) catch e { return e.remarks.map(each => "{each}") }
  []
}

test "reads a calendar, whichever editor saved it" {
  text = each("{spring_text}", "\u{feff}" + spring_text.replace("\n", "\r\n\r\n# note\r\n"))
  file = parse("cal", text)
  expect file.calendar == spring()
  expect file.periods.get("break") == spring_break() and file.titles.get("break") == "Spring Break"
  expect file.periods.get("finals") == span("2027-05-03", "2027-05-07")
}

test "reads changes to the usual week" {
  file = parse("cal", "{spring_text}\nweekend: none\nno class: 2027-01-13\nextra class: 2027-01-14")
  expect file.calendar == Calendar {
    ..spring(),
    weekend: [],
    canceled_classes: [on("2027-01-13")],
    extra_classes: [on("2027-01-14")],
  }
}

test "reports every bad line" {
  text = """
    term: 2027-04-30 to 2027-01-11
    meets: Munday
    closed: 2027-03-08 - 2027-03-12
    holiday: 2027-01-18
    closed week 9: 2027-03-08
    period finals: 2027-05-03
    closed Finals: 2027-05-04
    closed: 2027-01-18 "King Day
    weekend:
    weekend: Sunday
    weekend: Friday
    """
  expect mistakes_in(text) == [
    `cal:1: these dates end before they start`,
    `cal:2: "munday" isn't a weekday`,
    `cal:3: "2027-03-08 - 2027-03-12" isn't a date such as 2027-01-11`,
    `cal:4: expected term, meets, weekend, closed, period, no class, extra class or due, and a colon`,
    `cal:5: "week 9" can't be a name, as it means something else in a mark`,
    `cal:7: "finals" already has dates`,
    `cal:8: expected a quote at the end of the line`,
    `cal:9: expected some weekdays, or "none"`,
    `cal:11: these weekdays were already given`,
  ]
}

test "needs the term and the days that the class meets" {
  expect mistakes_in("")
    == [`cal:1: the calendar needs a line such as "term: 2027-01-11 to 2027-04-30"`]
  expect mistakes_in("term: 2027-01-11")
    == [`cal:1: the calendar needs a line such as "meets: Monday, Wednesday"`]
}

test "refuses an extra class that couldn't meet" {
  expect mistakes_in("extra class: {each("2027-01-18", "2026-01-14")}\n{spring_text}")
    == ["cal:1: this extra class is outside the term, on a closed day or canceled"]
}

test "refuses a class that meets on the weekend, in place of leaving those meetings out" {
  text = "term: 2027-01-11 to 2027-04-30\nmeets: Tuesday, Saturday"
  expect mistakes_in(text) == [
    `cal:2: the class meets on Saturday, which is closed as part of the weekend. `
      + `Add or change the "weekend:" line`,
  ]
  expect mistakes_in("{text}\nweekend: Tuesday").size == 1

  calendar = parse("cal", "{text}\nweekend: Sunday").calendar
  expect calendar.nth(2, :meeting, calendar.term) == helpers.day("2027-01-16")
}

test "a second holiday on a line isn't taken for part of the first one's title" {
  line = `closed: 2027-01-18 "King Day", 2027-02-03 "Wellness Day"`
  expect mistakes_in("{line}\n{spring_text}")
    == ["cal:1: a line holds one date or range, and ends with its title's second quote"]
}

const labels: List<Text> = ["closed", "closed recess", "no class"]
const joints: List<Text> = [", ", " ", "; ", " and ", " to ", "\r", "\nclosed: "]

test "however days off are listed, none is a meeting unless the calendar is refused" (
  label: u8,
  entries: List<(u8, Bool)>,
) {
  days_off = ["2027-01-13", "2027-02-03", "2027-03-24"].first_items(entries.size)
  var text = "{spring_text}\n{labels[label % labels.size]}: "
  for at, date in days_off {
    (joint, has_title) = entries[at]
    if at > 0 { text.add(joints[joint % joints.size]) }
    text.add(if has_title { "{date} \"Day Off\"" } else { "{date}" })
  }

  calendar = parse("cal", text).calendar catch _ { return }
  expect days_off.all(date => not calendar.is_a(:meeting, helpers.day(date)))
}

test "reads a due line, whose name is like any other but isn't a period's" {
  file = parse("cal", "{spring_text}\nDue  The Essay: Part 1 : 2027-01-29")
  expect file.due_lines.keys() == ["essay: part 1"]
  expect file.due_lines.get("essay: part 1")
    == DueLine { day: helpers.day("2027-01-29"), place: Place { file: "cal", line: 6 } }
  expect file.calendar == spring() and file.periods == parse("cal", spring_text).periods
}

test "a due line has one date, and no title" {
  line = each(
    `due essay: 2027-01-29 to 2027-02-01`,
    `due essay: 2027-01-29 to 2027-01-29`,
    `due essay: 2027-01-29 "Essay"`,
    `due essay: 2027-01-29 "Moved: 2027-02-01"`,
    `due essay: 2027-02-30`,
    `due essay 2027-01-29`,
    `due: essay: 2027-01-29`,
    `due`,
  )
  expect mistakes_in("{line}\n{spring_text}")
    == [`cal:1: expected a line such as "due proposal: 2027-01-29", with no range or title`]
}

test "a due line needs a name that has no other dates" {
  text = """
    period finals: 2027-05-03
    due the Finals: 2027-05-04
    due essay: 2027-01-29
    due Essay: 2027-01-29
    closed essay: 2027-02-01
    due: 2027-01-29
    due term: 2027-01-29
    """
  expect mistakes_in(text) == [
    `cal:2: "finals" already has dates`,
    `cal:4: "essay" already has dates, at cal:3`,
    `cal:5: "essay" already has dates, at cal:3`,
    `cal:6: a name is missing`,
    `cal:7: "term" can't be a name, as it means something else in a mark`,
  ]
}
