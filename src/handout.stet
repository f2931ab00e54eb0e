// Splits a handout into prose and marks. The fullest mark is:
//
//     {{deadline draft = a week after the proposal, later if closed, assigned meeting 4, short}}
import unicode
import ./grammar { Unreadable }
import ./phrase { Phrase }
import ./plan_mark { PlanMark }
import ./remark { Place, Remark }
import ./timing { Direction, Timing }
import ./wording { Style }

pub data Handout {
  name: Text,
  pieces: List<Piece>,
  sources: ProofOnly<List<Text>>,  // the part of the original that each piece was read from
}

pub type Piece = prose(Text) | mark(Mark) | plan_mark(PlanMark, Place) | unreadable(Remark)

// An ordinary mark, or one that defines a held lesson as its row mark does, and shows nothing.
pub fn Piece.date_mark(self) -> Mark? {
  match self {
    :mark(mark) => mark
    :plan_mark(:row(:lesson(name, :held(phrase))), place) => Mark {
      place,
      defines: name,
      timing: Timing { phrase },
      display: :hidden,
    }
    else => none
  }
}

// The event that this piece defines, and where.
pub fn Piece.definition(self) -> (Text, Place)? {
  match self {
    :mark(mark) => (try mark.defines, mark.place)
    :plan_mark(:row(:lesson(name, _)), place) => (name, place)
    else => none
  }
}

// The ordinary marks that need a date, which are all but those in the rows of dropped lessons.
pub fn Handout.marks_in_use(self, dropped: Set<Text>) -> List<read Mark> {
  var marks = List<read Mark>(), is_dropped = false
  for piece in @pieces {
    match piece {
      :plan_mark(:row(:lesson(name, _)), _) => is_dropped = dropped.has(name)
      :plan_mark(:row(_) | :end, _) => is_dropped = false
      else => {}
    }

    if not is_dropped and piece is :mark(mark) { marks.push(mark) }
  }

  marks
}

pub data Mark {
  place: Place,
  defines: Text?,
  timing: Timing,
  assigned: Phrase? = none,  // when the work for a deadline starts
  display: Display? = none,
  spelling: Text = "",  // a deadline's name, as its definition writes it
}

// The name that this mark defines or mentions, unless it's a date with no name.
pub fn Mark.event(self) -> Text? {
  claim if @defines is some(name) { result == name }
  claim if @defines is none and @timing.if_closed is none {
    every name: Text { (result == name) == (@timing.phrase == Phrase.of_name(name)) }
  }

  @defines else if @timing.if_closed is none { @timing.phrase.name() } else { none }
}

// What takes the mark's place in the prose.
pub type Display = date(Style) | title | hidden

pub fn parse(name: Str, text: Str) -> Handout {
  claim result.name == name and is_split_from(result, text)

  var pieces = List<Piece>(), rest = text, line = 1
  var sources: ProofOnly<List<Text>> = proof_only([])
  while rest.cut_text(`{{`) is (before, some(after)) {
    invariant sources.flat_map(source => source.bytes) + rest.bytes == text.bytes
    invariant are_read_from(pieces, sources)
    invariant pieces.is_empty() or not is_plain(pieces[pieces.size - 1], sources[pieces.size - 1])
    invariant pieces.is_empty() or not sources[pieces.size - 1].is_empty()
    invariant pieces.last() is not some(:prose(_)) or not rest.starts_with(`{`)

    line += before.count("\n")

    // LaTeX's \\ and \{ are prose, even just before a mark.
    backslashes = before.size - before.trim_end_chars("\\").size
    if backslashes % 2 == 1 and not after.starts_with(`{`) {
      pieces.push(:prose(before[..before.size - 1] + `{{`))
      sources = proof_only(sources + [before + `{{`])
      rest = after
      continue
    }

    // The first of three braces is prose, as in LaTeX's \textbf{{{proposal}}}.
    (prose, opened) = match after.strip_prefix(`{`) {
      some(past_third) => (before + `{`, past_third)
      none => (copy before, after)
    }

    sources = proof_only(sources + [prose])
    pieces.push(:prose(prose))
    place = Place { file: name, line }
    if opened.cut('{').0.cut_text(`}}`) is (inside, some(_)) and not inside.has('}') {
      pieces.push(parse_piece(inside, place) catch e {
        :unreadable(Remark { place, message: e.message })
      })

      sources = proof_only(sources + [`{{` + inside + `}}`])
      line += inside.count("\n")
      rest = opened[inside.size + 2..]
    } else {
      pieces.push(:unreadable(Remark {
        place,
        message: `this mark has no }}. For plain braces, write \{{`,
      }))

      sources = proof_only(sources + [`{{`])
      rest = opened
    }
  }

  pieces.push(:prose(rest))
  Handout { name, pieces, sources: proof_only(sources + [rest]) }
}

// Every byte of the text went into one piece, in order.
pub spec fn is_split_from(handout: Handout, text: Str) -> Bool {
  handout.sources.flat_map(source => source.bytes) == text.bytes
    and are_read_from(handout.pieces, handout.sources)
}

spec fn are_read_from(pieces: [Piece], sources: [Text]) -> Bool {
  pieces.size == sources.size
    and every at, piece in pieces { is_read_from(piece, sources[at].bytes) }
    and every at in 1..pieces.size {
      if is_plain(pieces[at - 1], sources[at - 1]) {
        stops_at_mark(sources[at - 1].bytes, pieces[at])
      } else if pieces[at - 1] is :prose(_) {
        // No third brace follows an escape.
        if sources[at].is_empty() { at == pieces.size - 1 } else { sources[at][0] != '{' }
      }
    }
}

// Prose that doesn't end in an escape.
spec fn is_plain(piece: Piece, source: Text) -> Bool {
  piece is :prose(prose) and prose.size == source.size
}

// A mark's opening braces can't be split between two pieces of prose, or be an escape's.
spec fn stops_at_mark(prose: [u8], next: Piece) -> Bool {
  next is not :prose(_) and not ends_in_odd_backslashes(prose)
}

spec fn ends_in_odd_backslashes(text: [u8]) -> Bool {
  run_start = (text.find_last_where(byte => byte != '\\') else -1) + 1
  (text.size - run_start) % 2 == 1
}

// Prose is as it was written, but for the backslash of an escape, and has no mark left in it.
// A mark holds no brace but its own four, so it takes none of the prose's, nor what lies past one.
spec fn is_read_from(piece: Piece, source: [u8]) -> Bool {
  size = source.size
  match piece {
    :prose(prose) => (prose.bytes == source and lacks_pair(source, '{'))
      or (size >= 3
        and source[size - 3..] == `\{{`.bytes
        and ends_in_odd_backslashes(source[..size - 2])
        and prose.bytes == source[..size - 3] + `{{`.bytes
        and lacks_pair(source[..size - 2], '{'))
    :mark(_) | :plan_mark(_, _) => size >= 4
      and source[..2] == `{{`.bytes
      and source[size - 2..] == `}}`.bytes
      and not source[2..size - 2].has('{')
      and not source[2..size - 2].has('}')
    :unreadable(_) => true
  }
}

spec fn lacks_pair(text: [u8], brace: u8) -> Bool {
  every at in 0..text.size - 1 { text[at] != brace or text[at + 1] != brace }
}

fn parse_piece(inside: Str, place: Place) -> Piece {
  (head, clauses) = inside.cut(',')
  if plan_mark.parse(head, clauses) is some(mark) { return :plan_mark(mark, place) }
  :mark(parse_mark(head, clauses, place))
}

fn parse_mark(head: Str, clauses: Str?, place: Place) -> Mark {
  var mark = parse_head(head, place)
  if clauses is some(text) {
    for clause in text.split(',') { mark.add_clause(grammar.words_of(clause)) }
  }

  // Otherwise one handout could give an event a date of its own.
  if mark.defines is none
      and mark.timing.if_closed is not none
      and mark.timing.phrase.name() is some(name) {
    fail Unreadable { message: "only the mark that defines \"{name}\" can say how it moves" }
  }

  mark
}

fn parse_head(head: Str, place: Place) -> Mark {
  (label, some(definition)) = head.cut('=')
    else return Mark { place, defines: none, timing: Timing { phrase: grammar.parse_phrase(head) } }

  words = grammar.words_of(label)
  is_deadline = words is ["deadline", ..]
  name = grammar.parse_name(words[if is_deadline { 1 } else { 0 }..].join(" "))

  // Otherwise "deadline: essay" would be a plain event, which may fall on a closed day.
  // A stray accent is taken off its letter, to count as the colon does.
  if not is_deadline and first_letters(unicode.nfd(name)) == "deadline" {
    fail Unreadable { message: `to define a deadline, write just "deadline", a space and its name` }
  }

  Mark {
    place,
    defines: name,
    timing: Timing { phrase: grammar.parse_phrase(definition), is_deadline },
    spelling: if is_deadline { after_deadline(label) } else { "" },
  }
}

// A line break in a name would split a row of a table, so its words are joined by spaces.
fn after_deadline(label: Str) -> Text {
  words = unicode.words(label)
  at = words.find_where(word => unicode.name_key(word) == "deadline")
    else panic("a deadline's label has that word")
  words[at + 1..].join(" ")
}

// The first run of letters, as "week" is in "**week**~3".
fn first_letters(text: Str) -> Str? {
  unicode.split_where(text, c => not unicode.is_letter(c)).first_where(run => not run.is_empty())
}

fn Mark.add_clause(edit self, words: [Text]) {
  match words {
    [word, "if", "closed"] if Direction.from_name(word) is some(direction) =>
      set_once(edit @timing.if_closed, direction, "directions")
    ["assigned", ..] => {
      if not @timing.is_deadline {
        fail Unreadable { message: "only a deadline can be assigned" }
      }

      set_once(edit @assigned, grammar.parse_phrase(words[1..].join(" ")), "assigned dates")
    }
    ["title"] => set_once(edit @display, Display.title, "styles")
    ["hidden"] => set_once(edit @display, Display.hidden, "styles")
    [word] if Style.from_name(word) is some(style) =>
      set_once(edit @display, Display.date(style), "styles")
    else => fail Unreadable {
      message: "\"{words.join(" ")}\" isn't a style, or a direction such as \"later if closed\"",
    }
  }
}

fn set_once<T>(edit setting: T?, take value: T, plural: Str) {
  if setting is not none { fail Unreadable { message: "this mark has two {plural}" } }
  setting = value
}
