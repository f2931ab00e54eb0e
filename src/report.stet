// What the command prints.
import printf
import unicode
import ./course { Course }
import ./handout { Mark }
import ./term { Term }
import ./wording

// The named events, in order of date.
pub fn schedule(course: Course, term: Term) -> Text {
  names = course.definitions.keys().sorted_by(name => term.event_date(name).first)
  rows = names.map(name => schedule_row(term, name, course.definition(name)))
  section(
    "Schedule",
    unicode.format_table(rows, [:left, :left, :left, :left])
      .lines()
      .map(line => "{line.trim_end()}"),
  )
}

fn schedule_row(term: Term, name: Str, mark: Mark) -> List<Text> {
  date = term.event_date(name)
  landed = term.lookup(mark.timing.phrase) else panic("an event with a date has landed somewhere")
  [
    wording.span_text(date),
    if mark.timing.is_deadline { "{name} due" } else { "{name}" },
    "{mark.place}",
    if landed == date { "" } else { "moved from {wording.span_text(landed)}" },
  ]
}

pub fn section(title: Str, lines: [Text]) -> Text {
  if lines.is_empty() { return "{title}: none\n" }
  "{title}:\n" + lines.map(line => "  {printf.replace_control_chars(line)}\n").join("")
}
