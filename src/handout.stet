// Splits a handout into prose and marks. The fullest mark is:
//
//     {{deadline draft = a week after the proposal, later if closed, assigned meeting 4, short}}
import ./grammar { Unreadable }
import ./phrase { Phrase }
import ./remark { Place, Remark }
import ./timing { Direction, Timing }
import ./wording { Style }

pub data Handout { name: Text, pieces: List<Piece> }
pub type Piece = prose(Text) | mark(Mark) | unreadable(Remark)

pub data Mark {
  place: Place,
  defines: Text?,
  timing: Timing,
  assigned: Phrase? = none,  // when the work for a deadline starts
  display: Display? = none,
}

// The name that this mark defines or mentions, unless it's a date with no name.
pub fn Mark.event(self) -> Text? {
  @defines else if @timing.if_closed is none { @timing.phrase.name() } else { none }
}

// What takes the mark's place in the prose.
pub type Display = date(Style) | title | hidden

pub fn parse(name: Str, text: Str) -> Handout {
  var pieces = List<Piece>(), rest = text, line = 1
  while rest.cut_text(`{{`) is (prose, some(opened)) {
    line += prose.count("\n")
    rest = opened
    if prose.strip_suffix("\\") is some(before_escape) {
      pieces.push(:prose(before_escape + `{{`))
      continue
    }

    pieces.push(:prose(prose))
    place = Place { file: name, line }
    if opened.cut_text(`{{`).0.cut_text(`}}`) is (inside, some(_)) {
      pieces.push(Piece.mark(parse_mark(inside, place)) catch e {
        :unreadable(Remark { place, message: e.message })
      })

      line += inside.count("\n")
      rest = opened[inside.size + 2..]
    } else {
      pieces.push(:unreadable(Remark {
        place,
        message: `this mark has no }}. For plain braces, write \{{`,
      }))
    }
  }

  pieces.push(:prose(rest))
  Handout { name, pieces }
}

fn parse_mark(inside: Str, place: Place) -> Mark {
  (head, clauses) = inside.cut(',')
  var mark = parse_head(head, place)
  if clauses is some(text) {
    for clause in text.split(',') { mark.add_clause(grammar.words_of(clause)) }
  }

  // Otherwise one handout could give an event a date of its own.
  if mark.defines is none
      and mark.timing.if_closed is not none
      and mark.timing.phrase.name() is some(name) {
    fail Unreadable { message: "only the mark that defines \"{name}\" can say how it moves" }
  }

  mark
}

fn parse_head(head: Str, place: Place) -> Mark {
  (label, some(definition)) = head.cut('=')
    else return Mark { place, defines: none, timing: Timing { phrase: grammar.parse_phrase(head) } }

  words = grammar.words_of(label)
  is_deadline = words is ["deadline", ..]
  name = grammar.parse_name(words[if is_deadline { 1 } else { 0 }..].join(" "))
  Mark {
    place,
    defines: name,
    timing: Timing { phrase: grammar.parse_phrase(definition), is_deadline },
  }
}

fn Mark.add_clause(edit self, words: [Text]) {
  match words {
    [word, "if", "closed"] if Direction.from_name(word) is some(direction) =>
      set_once(edit @timing.if_closed, direction, "directions")
    ["assigned", ..] => {
      if not @timing.is_deadline {
        fail Unreadable { message: "only a deadline can be assigned" }
      }

      set_once(edit @assigned, grammar.parse_phrase(words[1..].join(" ")), "assigned dates")
    }
    ["title"] => set_once(edit @display, Display.title, "styles")
    ["hidden"] => set_once(edit @display, Display.hidden, "styles")
    [word] if Style.from_name(word) is some(style) =>
      set_once(edit @display, Display.date(style), "styles")
    else => fail Unreadable {
      message: "\"{words.join(" ")}\" isn't a style, or a direction such as \"later if closed\"",
    }
  }
}

fn set_once<T>(edit setting: T?, take value: T, plural: Str) {
  if setting is not none { fail Unreadable { message: "this mark has two {plural}" } }
  setting = value
}
