// What the slow model says of the class-by-class plan.
import ./model { Model, Row }
import ./model_report { natural, short }

// Two rows in three list what's due.
fn lists_deadlines(now: Model, row: Row) -> Bool { now.plan.find(row).map(at => at % 3) != 0 }

fn label(row: Row) -> Text {
  if row.id() is some(id) { "e{id}" } else if row is :spare { "Studio" } else { "Off" }
}

pub fn handout(now: Model) -> Text {
  rows = now.plan.map(row => {
    inside = match row {
      :held(id, when) => "lesson: e{id} = {when.text()}"
      :flowing(id) => "lesson: e{id}"
      :optional(id) => "lesson: e{id}, optional"
      :spare => "spare row"
      :off => "off row"
    }

    own_date = if row.id() is some(id) { `{{` + "e{id}" + `, short}}` } else { "" }
    due = if lists_deadlines(now, row) { `{{this due}}` } else { "" }
    `{{` + inside + `}}{{this number}}|{{this day, short}}|` + "{label(row)}|{own_date}|{due}\n"
  })

  "Plan\n" + rows.join("") + `{{end plan}}The end`
}

fn meetings(now: Model) -> List<Int> { now.semester.all(:meeting, now.semester.term) }

fn lesson_on(now: Model, day: Int) -> Row? {
  now.plan.first_where(row => row.id() is some(id) and now.date_by_id(id)?.first == day)
}

pub fn spare_meetings(now: Model) -> List<Text> {
  meetings(now).filter(day => lesson_on(now, day) is none).map(day => natural(day))
}

pub fn dropped(now: Model) -> List<Text> {
  now.plan.filter_map(row => row.id()).filter(id => now.date_by_id(id) is none).map(id => "e{id}")
}

pub fn fits(now: Model) -> Bool {
  now.flow() is not none and (now.plan.has(:spare) or spare_meetings(now).is_empty())
}

// What the handout should become, if the plan fits.
pub fn laid_out(now: Model) -> Text {
  var rows = List<(Int, Row)>()
  for day in now.semester.term.days() {
    if meetings(now).has(day) {
      rows.push((day, lesson_on(now, day) else :spare))
    } else if now.plan.has(:off) and now.semester.meets.has(day.floor_mod(7)) {
      rows.push((day, :off))
    }
  }

  listing = rows.filter(((_, row)) => lists_deadlines(now, row)).map(((day, _)) => day)
  deadlines = now.events
    .filter(event => event.is_deadline)
    .map(event => (event.id, (now.date(event) else panic("it was mended")).first))
    .sorted_by(((_, due)) => due)
  lines = rows.map(((day, row)) => {
    number = meetings(now).find(day).map(at => "{at + 1}") else ""
    own_date = if row.id() is none { "" } else { short(day) }
    listed = deadlines
      .filter(((_, due)) => (listing.filter(other => other <= due).max() else listing.min()) == day)
      .map(((id, due)) => "e{id} ({short(due)})")
    "{number}|{short(day)}|{label(row)}|{own_date}|{listed.join(", ")}\n"
  })

  "Plan\n" + lines.join("") + "The end"
}
