// All of a course's handouts, which share one set of names.
import ./handout { Handout, Mark, Piece }
import ./plan { Plan }
import ./remark { Place, Remark }

pub data Course {
  handouts: List<Handout>,
  events: Map<Text, Place>,      // where each is defined, in the order that they are
  definitions: Map<Text, Mark>,  // for every event but a flowing lesson, whose mark gives no date
  plan: Plan?,
}

pub fn Course.new(take handouts: List<Handout>) -> Course {
  claim if succeeds { identical(result.handouts, old handouts) }

  // Each definition is used, so no handout can give an event a meaning of its own.
  claim if succeeds {
    every each in result.handouts { are_defined(each.pieces, result.definitions) }
  }

  var events = Map<Text, Place>(), definitions = Map<Text, Mark>(), mistakes = List<Remark>()
  for done, each in handouts {
    invariant if mistakes.is_empty() {
      every earlier in handouts[..done] { are_defined(earlier.pieces, definitions) }
    }

    for at, piece in each.pieces {
      invariant if mistakes.is_empty() {
        are_defined(each.pieces[..at], definitions)
          and every earlier in handouts[..done] { are_defined(earlier.pieces, definitions) }
      }

      if piece is :unreadable(mistake) { mistakes.push(mistake) }
      (name, place) = piece.definition() else continue
      if events.get(name) is some(first) {
        mistakes.push(Remark { place, message: "\"{name}\" is already defined at {first}" })
      } else {
        events[name] = place
        if piece.date_mark() is some(mark) { definitions[name] = mark }
      }
    }
  }

  remark.stop_if_any(mistakes)
  Course { plan: plan.find(handouts), handouts, events, definitions }
}

spec fn are_defined(pieces: [Piece], definitions: Map<Text, Mark>) -> Bool {
  every piece in pieces {
    if piece.date_mark() is some(mark) and mark.defines is some(name) {
      definitions.get(name) == mark
    }
  }
}

pub fn Course.definition(self, name: Str) -> read Mark {
  @definitions.get(name) else panic("only a flowing lesson has no definition")
}

pub fn Course.place_of(self, name: Str) -> read Place {
  @events.get(name) else panic("only an event's name is looked up")
}

pub fn Course.plan_in(self, file: Str) -> read Plan? {
  if @plan?.place.file == file { @plan } else { none }
}

pub fn Course.held_lessons(self) -> List<Text> {
  plan = @plan else return []
  plan.lessons.filter_map((name, lesson) => if lesson.pace is :held(_) { some(name) } else { none })
}
