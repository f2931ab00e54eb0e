// Reads the marks that lay out the class-by-class plan.
import ./grammar { Unreadable }
import ./phrase { Phrase }
import ./wording { Style }

pub type PlanMark = row(RowKind) | end | field(Field)

pub type RowKind = lesson(Text, Pace) | spare | off

// How a lesson gets its date. An optional one flows too, unless it's dropped.
pub type Pace = held(Phrase) | flowing | optional

// What a mark that begins with "this" says about its row.
pub type Field = day(Style) | number | title | due

// Returns none if this is an ordinary mark. `clauses` is all that follows its first comma.
pub fn parse(head: Str, clauses: Str?) -> PlanMark? {
  if after_lesson_label(head) is some(text) { return :row(parse_lesson(text, clauses)) }

  if head.has('=') { return none }  // This saves reading a definition's words twice.
  mark = try fixed_mark(grammar.words_of(head).join(" "))
  clause = grammar.words_of(clauses else return mark).join(" ")
  if mark is not :field(:day(_)) { fail Unreadable { message: "this mark can't have a clause" } }

  style = Style.from_name(clause)
    else fail Unreadable { message: "\"{clause}\" isn't a date style, such as \"short\"" }
  :field(:day(style))
}

// Whether a mark that held just this name would be read as one of the plan's.
pub fn is_reserved(name: Str) -> Bool {
  fixed_mark(name) is not none or after_lesson_label(name) is not none
}

fn after_lesson_label(text: Str) -> Str? {
  (label, some(rest)) = text.cut(':') else return none
  if grammar.words_of(label) is ["lesson"] { rest } else { none }
}

fn parse_lesson(text: Str, clauses: Str?) -> RowKind {
  (label, date) = text.cut('=')
  name = grammar.parse_name(label)
  if clauses is some(clause) {
    if date is none and grammar.words_of(clause) is ["optional"] { return :lesson(name, :optional) }
    fail Unreadable { message: `a lesson can have a date, or say "optional", but nothing more` }
  }

  :lesson(name, if date is some(phrase) { :held(grammar.parse_phrase(phrase)) } else { :flowing })
}

table fixed_mark(words: Str) -> PlanMark? {
  "spare row"   => :row(:spare)
  "off row"     => :row(:off)
  "end plan"    => :end
  "this day"    => :field(:day(:natural))
  "this number" => :field(:number)
  "this title"  => :field(:title)
  "this due"    => :field(:due)
  else          => none
}
