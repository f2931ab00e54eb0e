// What the program has to say about a line of one of the instructor's files.

pub data Place { file: Text, line: Int }

pub Place is Shown {
  fn text(self) -> Text { "{@file}:{@line}" }
}

pub data Remark { place: Place, message: Text }

pub Remark is Shown {
  fn text(self) -> Text { "{@place}: {@message}" }
}

// The failure that stops a run. It has every mistake found, so that all can be mended at once.
pub data Mistakes { remarks: List<Remark> }

pub fn stop_if_any(remarks: [Remark]) {
  claim fails == not remarks.is_empty()
  claim if fails Mistakes(found) {
    every remark in remarks { found.remarks.has(remark) }
  }

  if remarks.is_empty() { return }
  fail Mistakes { remarks: by_place(remarks) }
}

pub fn by_place(remarks: [Remark]) -> List<Remark> {
  remarks.sorted_by(remark => (remark.place.file[..], remark.place.line))
}
