// From the files in the handouts' folder to the files that are written.
import ./course { Course }
import ./files { File }
import ./fill { is_dated }
import ./handout { Handout }
import ./remark { Place, Remark }
import ./term { Term }

const handout_endings: List<Text> = [".txt", ".md", ".tex", ".htm", ".html"]

// A copy of such a file would go out with its marks undated.
pub fn check_encodings(originals: [File]) {
  message = "this file has marks, but isn't UTF-8 text. Save it as UTF-8"
  remark.stop_if_any(originals.filter_map(file => if has_unreadable_marks(file) {
    some(Remark { place: Place { file: file.name, line: 1 }, message })
  } else {
    none
  }))
}

// UTF-16 puts a zero byte beside each brace.
fn has_unreadable_marks(file: File) -> Bool {
  name = file.name.lower_ascii()
  handout_endings.any(ending => name.ends_with(ending))
    and file.text() is none
    and file.contents.filter(byte => byte != 0).contains(`{{`)
}

// The files that are text.
pub fn handouts_in(originals: [File]) -> List<Handout> {
  claim if originals.all_distinct(file => file.name) { result.all_distinct(each => each.name) }
  claim every file in originals {
    if file.text() is some(text) {
      any each in result { identical(each, handout.parse(file.name, text)) }
    }
  }

  claim every each in result {
    any file in originals { file.name == each.name and file.text() is not none }
  }

  originals.filter_map(file => some(handout.parse(file.name, try file.text())))
}

// Takes the filled text of each handout by its name.
pub fn dated_copies(originals: [File], filled: Map<Text, Text>) -> List<File> {
  originals.map(file => if filled.get(file.name) is some(text) {
    File { ..file, contents: text.bytes }
  } else {
    file
  })
}

// Each original has one copy, in which only the marks have changed, to their dates in this term.
pub spec fn are_dated_copies(
  course: Course,
  term: Term,
  originals: [File],
  copies: [File],
) -> Bool {
  copies.size == originals.size and every at, original in originals {
    copies[at].name == original.name
      and copies[at].mode == original.mode
      and copies[at].folders == original.folders
      and if original.text() is some(text) {
        is_dated(course, term, handout.parse(original.name, text), copies[at].contents)
      } else {
        copies[at].contents == original.contents
      }
  }
}
