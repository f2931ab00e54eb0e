// What the command prints.
import printf
import unicode
import ./course { Course }
import ./term { Term }
import ./wording

pub data Report { sections: List<Text> = [] }

pub fn Report.add(edit self, title: Str, lines: [Text]) {
  if lines.is_empty() { @add_sentence("{title}: none") } else { @add_if_any(title, lines) }
}

pub fn Report.add_if_any(edit self, title: Str, lines: [Text]) {
  if lines.is_empty() { return }
  indented = lines.map(line => "  {printf.replace_control_chars(line)}\n")
  @sections.push("{title}:\n{indented.join("")}")
}

pub fn Report.add_sentence(edit self, sentence: Str) { @sections.push("{sentence}\n") }
pub fn Report.text(self) -> Text { @sections.join("\n") }

// The named events, in order of date.
pub fn schedule_lines(course: Course, term: Term) -> List<Text> {
  names = course.events.keys()
    .filter(name => not term.placement.dropped.has(name))
    .sorted_by(name => term.event_date(name).first)
  rows = names.map(name => schedule_row(course, term, name))
  unicode.format_table(rows, [:left, :left, :left, :left]).lines().map(line => "{line.trim_end()}")
}

fn schedule_row(course: Course, term: Term, name: Str) -> List<Text> {
  date = term.event_date(name)
  mark = course.definitions.get(name)
    else return [wording.span_text(date), "{name}", "{course.place_of(name)}", ""]
  landed =
    term.lookup(term.timing_of(mark).phrase) else panic("an event with a date has landed somewhere")
  var notes = List<Text>()
  if term.set_days.has(name) { notes.push("set by the calendar") }
  if landed != date { notes.push("moved from {wording.span_text(landed)}") }

  [
    wording.span_text(date),
    if mark.timing.is_deadline { "{name} due" } else { "{name}" },
    "{mark.place}",
    notes.join(", "),
  ]
}
