// All of a course's handouts, which share one set of names.
import ./handout { Handout, Mark, Piece }
import ./plan { Plan }
import ./remark { Place, Remark }
import ./timing { Timing }

pub type Course {
  pub readonly handouts: List<Handout>,
  pub readonly events: Map<Text, Place>,      // where each is defined, in the order that they are
  pub readonly definitions: Map<Text, Mark>,  // a flowing lesson has none
  pub readonly plan: Plan?,
}
  claim every name, mark in @definitions { @events.has(name) and mark.defines == name }

  // Each lesson is an event, and only a held one has a date of its own.
  claim if @plan is some(plan) {
    every name, lesson in plan.lessons {
      @events.has(name)
        and if lesson.pace is :held(phrase) {
          @definitions.get(name)?.timing == Timing { phrase }
        } else {
          not @definitions.has(name)
        }
    }
  }

pub fn Course.new(take handouts: List<Handout>) -> Course {
  claim if succeeds { identical(result.handouts, old handouts) }

  claim if succeeds and result.plan is some(found) {
    any each in result.handouts { plan.is_split_from(found, each.pieces) }
  }

  // Each definition is used, so no handout can give an event a meaning of its own.
  claim if succeeds {
    every each in result.handouts { are_defined(each.pieces, result.events, result.definitions) }
  }

  var events = Map<Text, Place>(), definitions = Map<Text, Mark>(), mistakes = List<Remark>()
  for done, each in handouts {
    invariant every name, mark in definitions { events.has(name) and mark.defines == name }
    invariant if mistakes.is_empty() {
      every earlier in handouts[..done] { are_defined(earlier.pieces, events, definitions) }
    }

    for at, piece in each.pieces {
      invariant every name, mark in definitions { events.has(name) and mark.defines == name }
      invariant if mistakes.is_empty() {
        are_defined(each.pieces[..at], events, definitions)
          and every earlier in handouts[..done] { are_defined(earlier.pieces, events, definitions) }
      }

      if piece is :unreadable(mistake) { mistakes.push(mistake) }
      (name, place) = piece.definition() else continue
      if events.get(name) is some(first) {
        mistakes.push(Remark { place, message: "\"{name}\" is already defined at {first}" })
      } else {
        events[name] = place
        if piece.date_mark() is some(mark) { definitions[name] = mark }
      }
    }
  }

  remark.stop_if_any(mistakes)
  Course { plan: plan.find(handouts), handouts, events, definitions }
}

spec fn are_defined(
  pieces: [Piece],
  events: Map<Text, Place>,
  definitions: Map<Text, Mark>,
) -> Bool {
  every piece in pieces {
    if piece.definition() is some((name, _)) {
      events.has(name) and definitions.get(name) == piece.date_mark()
    }
  }
}

pub fn Course.definition(self, name: Str) -> read Mark {
  @definitions.get(name) else panic("only a flowing lesson has no definition")
}

pub fn Course.is_deadline(self, name: Str) -> Bool {
  @definitions.get(name) is some(mark) and mark.timing.is_deadline
}

pub fn Course.place_of(self, name: Str) -> read Place {
  @events.get(name) else panic("only an event's name is looked up")
}

pub fn Course.marks_in_use(self, dropped: Set<Text>) -> List<read Mark> {
  var marks = List<read Mark>()
  for each in @handouts { marks.append(each.marks_in_use(dropped)) }
  marks
}

pub fn Course.plan_in(self, file: Str) -> read Plan? {
  if @plan?.place.file == file { @plan } else { none }
}

pub fn Course.held_lessons(self) -> List<Text> {
  claim every name: Text {
    result.has(name) == (@plan?.lessons.get(name)?.pace is some(:held(_)))
  }

  plan = @plan else return []
  plan.lessons.filter_map((name, lesson) => if lesson.pace is :held(_) { some(name) } else { none })
}
