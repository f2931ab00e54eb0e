// Everything that touches the disk.
import file_changes { SaveOptions }
import file_details
import io

pub data File { name: Text, contents: List<u8>, mode: Int }

// Marks are only looked for in text. A picture or a PDF could hold two braces by chance.
pub fn File.text(self) -> Str? {
  if @contents.has(0) { none } else { @contents.utf8() }
}

pub fn read_calendar(path: Path) -> Text { io.read_text(path) }

// Every file in the folder and below it, in order of name.
pub fn read_folder(path: Path) -> List<File> {
  claim if succeeds { result.all_distinct(file => file.name) }

  folder = io.Folder.open_to_read(path)
  file_names(folder).keys().map(name => {
    details = file_details.metadata_in(folder, name) else fail folder.error(name, :missing)
    File { name, contents: folder.read(name), mode: details.mode }
  })
}

pub fn overlap(a: Path, b: Path) -> Bool { io.is_within(a, b) or io.is_within(b, a) }

// Returns the names of the other files that are there, which may hold an earlier run's dates.
pub fn write_folder(path: Path, files: [File]) -> List<Text> {
  out = io.Folder.open_or_create(path)
  _lock = out.lock()  // Two runs with different calendars mustn't each write half.

  // Files are staged first, so that a full disk doesn't leave a mix of old and new dates.
  file_changes.save_many((edit batch) => {
    for parent, siblings in files.group_by(file => "{split_name(file.name).0}") {
      if not parent.is_empty() { out.make_folders(parent) }
      folder = if parent.is_empty() { io.Folder.open_to_edit(path) } else { out.subfolder(parent) }
      for file in siblings {
        // A script stays runnable and an exam private, but the next run has to be able to write.
        options = SaveOptions { mode: (file.mode & 0o777) | 0o600 }
        batch.stage(folder, split_name(file.name).1, options, add => add(file.contents))
      }
    }
  })

  file_names(out).difference(Set.of(files.map(file => file.name))).keys()
}

// Splits a/b/c into a/b and c.
fn split_name(name: Str) -> (Str, Str) {
  if name.cut_last('/') is (parent, some(last)) { (parent, last) } else { ("", name) }
}

fn file_names(folder: io.Folder) -> Set<Text> {
  names = folder
    .walk(enter: below => not is_ignored(below))
    .filter(entry => entry.stat.kind is not :folder and not is_ignored(entry.name))
    .map(entry => entry.name)
  Set.of(names)
}

// Hidden files and editors' backups would define each event a second time.
fn is_ignored(name: Str) -> Bool {
  name.starts_with(".") or name.contains("/.") or name.ends_with("~")
}
