// Everything that touches the disk.
import io

pub data File { name: Text, contents: List<u8> }

// Marks are only looked for in text. A picture or a PDF could hold two braces by chance.
pub fn File.text(self) -> Str? {
  if @contents.has(0) { none } else { @contents.utf8() }
}

pub fn read_calendar(path: Path) -> Text { io.read_text(path) }

// Every file in the folder and below it, in order of name.
pub fn read_folder(path: Path) -> List<File> {
  folder = io.Folder.open_to_read(path)
  file_names(folder).map(name => File { name, contents: folder.read(name) })
}

fn file_names(folder: io.Folder) -> List<Text> {
  folder
    .walk(enter: below => not is_ignored(below))
    .filter(entry => entry.stat.kind is not :folder and not is_ignored(entry.name))
    .map(entry => entry.name)
}

// Hidden files and editors' backups would define each event a second time.
fn is_ignored(name: Str) -> Bool {
  name.starts_with(".") or name.contains("/.") or name.ends_with("~")
}
