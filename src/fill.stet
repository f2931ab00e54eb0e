// Puts a term's dates in place of the marks.
import ./course { Course }
import ./days { Span }
import ./handout { Mark }
import ./remark { Remark }
import ./term { Term, Unresolved }
import ./timing { Timing }
import ./wording

// Returns each handout's text by its name. Fails unless every mark in every handout has a date.
pub fn fill_handouts(course: Course, term: Term) -> Map<Text, Text> {
  var filled = Map<Text, Text>(), mistakes = copy term.conflicts
  for each in course.handouts {
    var text = ""
    for piece in each.pieces {
      match piece {
        :prose(prose) => text.add(prose)
        :unreadable(mistake) => mistakes.push(mistake)
        :mark(mark) => {
          {
            check_names(course, term, mark)
            text.add(mark_text(term, mark))
          } catch e {
            mistakes.push(Remark { place: mark.place, message: e.message })
          }
        }
      }
    }

    filled[each.name] = text
  }

  remark.stop_if_any(mistakes)
  filled
}

fn check_names(course: Course, term: Term, mark: Mark) {
  for name in mark.timing.phrase.anchors() + (mark.assigned?.anchors() else []) {
    if not term.dates.has(name) and not course.definitions.has(name) {
      fail Unresolved { message: "\"{name}\" isn't a date phrase, and nothing has that name" }
    }
  }
}

fn mark_text(term: Term, mark: Mark) -> Text {
  // Whether a mark defines an event or mentions it, it shows the term's one date for that event.
  claim if succeeds
      and mark.event() is some(name)
      and (mark.display else :date(:natural)) is :date(style) {
    term.dates.get(name) is some(date) and result == wording.span_text(date, style)
  }

  date = date_of_mark(term, mark)
  if mark.assigned is some(phrase) { _ = term.date_of(Timing { phrase }) }

  match mark.display else :date(:natural) {
    :date(style) => wording.span_text(date, style)
    :hidden => ""
    :title => title_of(term, mark)
      else fail Unresolved { message: "the calendar gives this no title" }
  }
}

fn date_of_mark(term: Term, mark: Mark) -> Span {
  claim if succeeds and mark.event() is some(name) { term.dates.get(name) == result }

  // Working out a definition again gives the reason if it has no date, but the schedule decides.
  date = term.date_of(mark.timing)
  name = mark.defines else return date
  term.dates.get(name) else panic("the schedule has every event that can be dated")
}

fn title_of(term: Term, mark: Mark) -> Text? { term.titles.get(try mark.event()) }
