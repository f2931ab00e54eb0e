// Puts a term's dates in place of the marks.
import ./course { Course }
import ./days { Span }
import ./handout { Handout, Mark, Piece }
import ./layout
import ./remark { Mistakes, Remark }
import ./term { Term, Unresolved }
import ./timing { Timing }
import ./wording

// Returns each handout's text by its name. Fails unless every mark in every handout has a date.
pub fn fill_handouts(course: Course, term: Term) -> Map<Text, Text> {
  claim if succeeds and course.handouts.all_distinct(each => each.name) {
    every each in course.handouts {
      result.get(each.name) is some(text) and is_dated(course, term, each, text.bytes)
    }
  }

  claim if succeeds {
    every name, _ in result {
      any each in course.handouts { each.name == name }
    }
  }

  // A circle always stops the run, and is among the reasons.
  claim if succeeds { term.conflicts.is_empty() }
  claim if fails Mistakes(found) {
    every conflict in term.conflicts { found.remarks.has(conflict) }
  }

  var filled = Map<Text, Text>(), mistakes = copy term.conflicts
  for at, each in course.handouts {
    invariant if mistakes.is_empty() and course.handouts.all_distinct(other => other.name) {
      every done in course.handouts[..at] {
        filled.get(done.name) is some(text) and is_dated(course, term, done, text.bytes)
      }
    }

    filled[each.name] = fill_handout(course, term, each, edit mistakes)
  }

  remark.stop_if_any(mistakes)
  filled
}

fn fill_handout(course: Course, term: Term, handout: Handout, edit mistakes: List<Remark>) -> Text {
  claim (old mistakes).is_prefix_of(mistakes)
  claim if mistakes.is_empty() { is_dated(course, term, handout, result.bytes) }

  plan = course.plan_in(handout.name)
    else return fill_pieces(course, term, handout.pieces, edit mistakes)

  // Each mark is checked once first, however many times its row is written.
  for name in course.held_lessons() {
    check_mark(course, term, course.definition(name), edit mistakes)
  }

  for mark in handout.marks_in_use(term.placement.dropped) {
    check_mark(course, term, mark, edit mistakes)
  }

  if not mistakes.is_empty() { return "" }

  fill_pieces(course, term, layout.lay_out(course, plan, term), edit mistakes)
}

fn check_mark(course: Course, term: Term, mark: Mark, edit mistakes: List<Remark>) {
  _ = checked_date(course, term, mark) catch e {
    mistakes.push(Remark { place: mark.place, message: e.message })
  }
}

fn fill_pieces(course: Course, term: Term, pieces: [Piece], edit mistakes: List<Remark>) -> Text {
  claim (old mistakes).is_prefix_of(mistakes)
  claim if mistakes.is_empty() { is_filled(term, pieces, result.bytes) }

  var text = ""
  spec var parts: List<Text> = []
  for at, piece in pieces {
    invariant if mistakes.is_empty() { is_made_of(term, pieces[..at], parts, text.bytes) }

    match piece {
      :prose(prose) => {
        text.add(prose)
        spec parts += [prose]
      }
      :plan_mark(_, _) => panic("a plan is laid out before it's filled in")
      :unreadable(mistake) => mistakes.push(mistake)
      :mark(mark) => {
        {
          shown = mark_text(course, term, mark)
          text.add(shown)
          spec parts += [shown]
        } catch e {
          mistakes.push(Remark { place: mark.place, message: e.message })
        }
      }
    }
  }

  text
}

fn mark_text(course: Course, term: Term, mark: Mark) -> Text {
  // Whether a mark defines an event or mentions it, it shows the term's one date for that event.
  claim if succeeds
      and mark.event() is some(name)
      and (mark.display else :date(:natural)) is :date(style) {
    term.dates.get(name) is some(date) and result == wording.span_text(date, style)
  }

  claim if succeeds { shows(term, mark, result) }

  date = checked_date(course, term, mark)
  match mark.display else :date(:natural) {
    :date(style) => wording.span_text(date, style)
    :hidden => ""
    :title => title_of(term, mark) else panic("a mark that lacks its title was refused")
  }
}

// Fails with the reason if anything keeps the mark from being filled in.
fn checked_date(course: Course, term: Term, mark: Mark) -> Span {
  check_names(course, term, mark)
  date = date_of_mark(term, mark)
  if mark.assigned is some(phrase) { _ = term.date_of(Timing { phrase }) }
  if mark.display is some(:title) and title_of(term, mark) is none {
    fail Unresolved { message: "the calendar gives this no title" }
  }

  date
}

fn check_names(course: Course, term: Term, mark: Mark) {
  var dropped = List<Text>()
  for name in term.timing_of(mark).phrase.anchors() + (mark.assigned?.anchors() else []) {
    if not term.dates.has(name) and not course.events.has(name) {
      fail Unresolved { message: "\"{name}\" isn't a date phrase, and nothing has that name" }
    }

    if term.placement.dropped.has(name) { dropped.push_unique("\"{name}\"") }
  }

  if not dropped.is_empty() {
    fail Unresolved { message: "this depends on {dropped.join(" and ")}, which this term drops" }
  }
}

fn date_of_mark(term: Term, mark: Mark) -> Span {
  claim if succeeds and mark.event() is some(name) { term.dates.get(name) == result }

  // Working out a definition again gives the reason if it has no date, but the schedule decides.
  date = term.date_of(term.timing_of(mark))
  name = mark.defines else return date
  term.dates.get(name) else panic("the schedule has every event that can be dated")
}

fn title_of(term: Term, mark: Mark) -> Text? { term.titles.get(try mark.event()) }

// The text is the handout, with its plan laid out if it has one, and its marks filled in.
pub spec fn is_dated(course: Course, term: Term, handout: Handout, text: [u8]) -> Bool {
  if course.plan is some(plan) and plan.place.file == handout.name {
    is_filled(term, layout.lay_out(course, plan, term), text)
  } else {
    is_filled(term, handout.pieces, text)
  }
}

// The text is what each piece shows, in order, and nothing else.
spec fn is_filled(term: Term, pieces: [Piece], text: [u8]) -> Bool {
  any parts: List<Text> { is_made_of(term, pieces, parts, text) }
}

spec fn is_made_of(term: Term, pieces: [Piece], parts: [Text], text: [u8]) -> Bool {
  parts.flat_map(part => part.bytes) == text
    and parts.size == pieces.size
    and every at, piece in pieces {
      match piece {
        :prose(prose) => parts[at] == prose
        :mark(mark) => shows(term, mark, parts[at])
        :plan_mark(_, _) | :unreadable(_) => false
      }
    }
}

// The mark has a date, which for an event is the term's one date, and the text is in its style.
spec fn shows(term: Term, mark: Mark, text: Text) -> Bool {
  some(:dated(own_date)) = term.timing_of(mark).outcome(term.calendar, term.dates) else return false
  found = if mark.event() is some(name) { term.dates.get(name) } else { some(own_date) }
  date = found else return false
  if mark.assigned is some(phrase) and term.lookup(phrase) is none { return false }

  match mark.display {
    none => text == wording.span_text(date)
    some(:date(style)) => text == wording.span_text(date, style)
    some(:hidden) => text == ""
    some(:title) => mark.event() is some(event) and term.titles.get(event) == text
  }
}
