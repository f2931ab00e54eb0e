// Everything that touches the disk.
import file_changes { SaveBatch, SaveOptions }
import file_details
import io

pub data File {
  name: Text,
  contents: List<u8>,
  mode: Int,
  folders: List<Subfolder>,  // those that its name passes through, outermost first
}

pub data Subfolder { name: Text, mode: Int }

// Marks are only looked for in text. A picture or a PDF could hold two braces by chance.
pub fn File.text(self) -> Str? { text_of(@contents) }

fn text_of(contents: [u8]) -> Str? {
  if contents.has(0) { none } else { contents.utf8() }
}

pub fn read_calendar(path: Path) -> Text { io.read_text(path) }

// Every file in the folder and below it, in order of name.
pub fn read_folder(path: Path) -> List<File> {
  claim if succeeds { result.all_distinct(file => file.name) }
  claim if succeeds {
    every file in result {
      any io.Folder.read(_, name, _) returned contents {
        name == file.name and contents == file.contents
      }
    }
  }

  folder = io.Folder.open_to_read(path)
  file_names(folder).keys().map(name => File {
    name,
    contents: folder.read(name),
    mode: mode_of(folder, name),
    folders: folders_around(folder, name),
  })
}

fn mode_of(folder: io.Folder, name: Str) -> Int {
  (file_details.metadata_in(folder, name) else fail folder.error(name, :missing)).mode
}

fn folders_around(folder: io.Folder, name: Str) -> List<Subfolder> {
  var found = List<Subfolder>()
  for at, byte in name.bytes {
    if byte == '/' {
      found.push(Subfolder { name: name[..at], mode: mode_of(folder, name[..at]) })
    }
  }

  found
}

pub fn overlap(out: Path, input: Path) -> Bool {
  claim if succeeds and not result {
    (io.is_within(path: out, folder: input) returned false
        and io.is_within(path: input, folder: out) returned false)
      or (io.is_within failed _ and can_be_nameless(path: input) returned true)
  }

  (io.is_within(out, input) or io.is_within(input, out)) catch e {
    // Asking where a file is, when no folder has it, is denied. A named pipe gets a real answer.
    if e.reason is :denied and can_be_nameless(input) { false } else { fail e }
  }
}

// A pipe, as from bash's <(…), or a file that was removed while open, as a here-document's may be.
fn can_be_nameless(path: Path) -> Bool {
  file_details.metadata(path, follow: true) is some(found)
    and (found.kind is :pipe or found.links == 0)
}

// The files that would have lost their marks, as they do if the two folders are swapped.
pub data MayBeOriginals { paths: List<Text> }

// Returns the names of the other files that are there, which may hold an earlier run's dates.
pub fn write_folder(path: Path, files: [File]) -> List<Text> {
  claim before stage(_, _, staged) { files.has(staged) }
  claim if succeeds {
    every file in files { stage(file: file) returned _ }
  }

  // Nothing is saved until it's known that no copy without `{{` takes the place of text with them.
  claim before stage(_, _, _) {
    any io.Folder.open_or_create(opened) returned folder {
      opened == path and every file in files {
        file.contents.contains(`{{`)
          or (any io.Folder.stat(within, name) returned there {
            within.name == folder.name and name == file.name and there?.kind is not some(:file)
          })
          or any io.Folder.read(within, name, _) returned there {
            within.name == folder.name
              and name == file.name
              and (there.has(0) or there.utf8() is none or not there.contains(`{{`))
          }
      }
    }
  }

  out = io.Folder.open_or_create(path)
  _lock = out.lock()  // Two runs with different calendars mustn't each write half.
  protect_originals(out, files)
  save_all(out, files)
  leftovers(out, files)
}

// Fails, and names each file at risk, if saving these would replace one that may be an original.
fn protect_originals(out: io.Folder, files: [File]) {
  var at_risk = List<Text>()
  for file in files {
    if would_lose_marks(out, file) { at_risk.push(out.name_of(file.name)) }
  }

  if not at_risk.is_empty() { fail MayBeOriginals { paths: at_risk } }
}

// Saving refuses a link or a folder, so only a plain file can be replaced.
fn would_lose_marks(out: io.Folder, file: File) -> Bool {
  if file.contents.contains(`{{`) or out.stat(file.name)?.kind is not some(:file) { return false }
  there = out.read(file.name)
  there.contains(`{{`) and text_of(there) is not none
}

// Files are staged first, so that a full disk seldom leaves a mix of old and new dates. It can,
// since a batch is put in place once it has 200 files, 50 folders or 64 MiB.
fn save_all(out: io.Folder, files: [File]) {
  file_changes.save_many((edit batch) => stage_all(edit batch, out, files))
}

fn stage_all(edit batch: SaveBatch, out: io.Folder, files: [File]) {
  claim if succeeds {
    every file in files { stage(file: file) returned _ }
  }

  groups = files.group_by(file => parent_of(file))
  for parent, siblings in groups {
    invariant every file in files { _rest.has(parent_of(file)) or stage(file: file) returned _ }

    prove every file in files { parent_of(file) != parent or siblings.has(file) }

    // An exam may be private only because its folder is.
    for each in siblings[0].folders { out.make_folders(each.name, (each.mode & 0o777) | 0o700) }
    if parent.is_empty() {
      stage_siblings(edit batch, out, siblings)
    } else {
      stage_siblings(edit batch, out.subfolder(parent), siblings)
    }
  }
}

fn stage_siblings(edit batch: SaveBatch, folder: io.Folder, files: [File]) {
  claim if succeeds {
    every file in files { stage(file: file) returned _ }
  }

  for file in files { stage(edit batch, folder, file) }
}

fn parent_of(file: File) -> Text { split_name(file.name).0 }

// `folder` is the one that the file goes in.
fn stage(edit batch: SaveBatch, folder: io.Folder, file: File) {
  // A script stays runnable and an exam private, but the next run has to be able to write.
  options = SaveOptions { mode: (file.mode & 0o777) | 0o600 }
  batch.stage(folder, split_name(file.name).1, options, add => add(file.contents))
}

// Splits a/b/c into a/b and c.
fn split_name(name: Str) -> (Str, Str) {
  if name.cut_last('/') is (parent, some(last)) { (parent, last) } else { ("", name) }
}

fn leftovers(out: io.Folder, saved: [File]) -> List<Text> {
  file_names(out).difference(Set.of(saved.map(file => file.name))).keys()
}

fn file_names(folder: io.Folder) -> Set<Text> {
  names = folder
    .walk(enter: below => not is_ignored(below))
    .filter(entry => entry.stat.kind is not :folder and not is_ignored(entry.name))
    .map(entry => entry.name)
  Set.of(names)
}

// Hidden files and editors' backups would define each event a second time.
fn is_ignored(name: Str) -> Bool {
  name.starts_with(".") or name.contains("/.") or name.ends_with("~")
}
