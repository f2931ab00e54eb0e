// Reads the marks that lay out the class-by-class plan.
import ./grammar { Unreadable }
import ./wording { Style }

pub type PlanMark = row(RowKind) | end | field(Field)

pub type RowKind = | spare

// What a mark that begins with "this" says about its row.
pub type Field = day(Style) | number

// Returns none if this is an ordinary mark. `clauses` is all that follows its first comma.
pub fn parse(head: Str, clauses: Str?) -> PlanMark? {
  mark = try fixed_mark(grammar.words_of(head).join(" "))
  clause = grammar.words_of(clauses else return mark).join(" ")
  if mark is not :field(:day(_)) { fail Unreadable { message: "this mark can't have a clause" } }

  style = Style.from_name(clause)
    else fail Unreadable { message: "\"{clause}\" isn't a date style, such as \"short\"" }
  :field(:day(style))
}

// Whether a mark that held just this name would be read as one of the plan's.
pub fn is_reserved(name: Str) -> Bool { fixed_mark(name) is not none }

table fixed_mark(words: Str) -> PlanMark? {
  "spare row"   => :row(:spare)
  "end plan"    => :end
  "this day"    => :field(:day(:natural))
  "this number" => :field(:number)
  else          => none
}
