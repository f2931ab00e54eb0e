// All of a course's handouts, which share one set of names.
import ./handout { Handout, Mark, Piece }
import ./plan { Plan }
import ./remark { Remark }

pub data Course { handouts: List<Handout>, definitions: Map<Text, Mark>, plan: Plan? }

pub fn Course.new(take handouts: List<Handout>) -> Course {
  claim if succeeds { identical(result.handouts, old handouts) }

  // Each definition is used, so no handout can give an event a meaning of its own.
  claim if succeeds {
    every each in result.handouts { are_defined(each.pieces, result.definitions) }
  }

  var definitions = Map<Text, Mark>(), mistakes = List<Remark>()
  for done, each in handouts {
    invariant if mistakes.is_empty() {
      every earlier in handouts[..done] { are_defined(earlier.pieces, definitions) }
    }

    for at, piece in each.pieces {
      invariant if mistakes.is_empty() {
        are_defined(each.pieces[..at], definitions)
          and every earlier in handouts[..done] { are_defined(earlier.pieces, definitions) }
      }

      if piece is :unreadable(mistake) { mistakes.push(mistake) }
      mark = piece.date_mark() else continue
      name = mark.defines else continue
      if definitions.get(name) is some(first) {
        message = "\"{name}\" is already defined at {first.place}"
        mistakes.push(Remark { place: mark.place, message })
      } else {
        definitions[name] = mark
      }
    }
  }

  remark.stop_if_any(mistakes)
  Course { plan: plan.find(handouts), handouts, definitions }
}

spec fn are_defined(pieces: [Piece], definitions: Map<Text, Mark>) -> Bool {
  every piece in pieces {
    if piece.date_mark() is some(mark) and mark.defines is some(name) {
      definitions.get(name) == mark
    }
  }
}

pub fn Course.definition(self, name: Str) -> read Mark {
  @definitions.get(name) else panic("only an event's name is looked up")
}

pub fn Course.plan_in(self, file: Str) -> read Plan? {
  if @plan?.place.file == file { @plan } else { none }
}
