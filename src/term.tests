// Compares generated courses, from their text to their dates, with the slow model.
import unicode
import ./draw
import ./fill
import ./helpers { course_of, spring_text, term_of }
import ./model { Model }

fn expect_as_modeled(drawn: Model) {
  course = course_of(drawn.handouts())
  term = term_of(course, drawn.semester.text())
  for event in drawn.events {
    found = term.dates.get("e{event.id}").map(date => wording.span_text(date, :iso))
    expect (event.mark(), found) == (event.mark(), drawn.date(event).map(run => run.iso()))
  }

  if drawn.events.all(event => drawn.can_fill(event))
      and drawn.semester.due.all((id, _) => drawn.is_deadline(id)) {
    expect fill.fill_handouts(course, term).values() == [drawn.filled(), drawn.filled()]
  } else {
    expect fill.fill_handouts(course, term) fails remark.Mistakes { .. }
  }
}

test "every event has the model's date in both handouts, or none is filled in" (seed: u64) {
  (spring, fall) = draw.two_terms(seed)
  for drawn in [spring, spring.mended(), fall] { expect_as_modeled(drawn) }
}

const fragments: List<Text> = [
  `{{`,
  `}}`,
  `}}{{`,
  "\\",
  "\n",
  ",",
  "=",
  "deadline",
  "x",
  "é",
  "to",
  "of",
  "after",
  "before",
  "on or",
  "week",
  "day",
  "last",
  "2nd",
  "99999",
  "term",
  "break",
  "assigned",
  "later if closed",
  "title",
]

test "a jumble of words is filled in or reported, and never crashes" (picks: List<u8>) {
  text = `{{` + picks.map(pick => fragments[pick % fragments.size]).join(" ") + `}}`
  course = course_of([text]) catch e {
    expect not e.remarks.is_empty()
    return
  }

  _ = fill.fill_handouts(course, term_of(course, spring_text)) catch e {
    expect not e.remarks.is_empty()
  }
}

fn without_letters(text: Str) -> Text {
  text.char_list().filter(c => not unicode.is_letter(unicode.fold_char(c))).map(c => "{c}").join("")
}

test "a mark that begins with \"deadline\" gives one or is reported" (before: Text, after: Text) {
  label = "{without_letters(before)}deadline{without_letters(after)} essay"
  course = course_of([`{{` + label + ` = meeting 1}}`]) catch _ { return }
  term = term_of(course, spring_text)
  _ = fill.fill_handouts(course, term) catch _ { return }
  expect term.deadlines(course).size == 1
}
