// All of a course's handouts, which share one set of names.
import ./handout { Handout, Mark }
import ./remark { Remark }

pub data Course { handouts: List<Handout>, definitions: Map<Text, Mark> }

pub fn Course.new(take handouts: List<Handout>) -> Course {
  var definitions = Map<Text, Mark>(), mistakes = List<Remark>()
  for each in handouts {
    for piece in each.pieces {
      if piece is :unreadable(mistake) { mistakes.push(mistake) }
      :mark(mark) = piece else continue
      name = mark.defines else continue
      if definitions.get(name) is some(first) {
        message = "\"{name}\" is already defined at {first.place}"
        mistakes.push(Remark { place: mark.place, message })
      } else {
        definitions[name] = mark
      }
    }
  }

  remark.stop_if_any(mistakes)
  Course { handouts, definitions }
}

pub fn Course.definition(self, name: Str) -> read Mark {
  @definitions.get(name) else panic("only an event's name is looked up")
}
