import cli
import io
import ./calendar_file
import ./course { Course }
import ./files
import ./fill
import ./handout
import ./remark { Mistakes }
import ./report
import ./term { Term }

// Moves the marked dates in a folder of handouts onto a term's calendar.
data Options {
  handouts: cli.File,
  calendar: cli.File,  // the new term's calendar
  out: cli.File?,      // the folder to write the dated handouts to. Without it, only report
}

Options is cli.Cli {
  handouts as "HANDOUTS", calendar as "-c --calendar FILE", out as "-o --out FOLDER"
}

type OutOverlapsInput {}

fn check_out(options: Options) {
  out = options.out else return
  if files.overlap(out.path(), options.handouts.path())
      or files.overlap(out.path(), options.calendar.path()) {
    fail OutOverlapsInput {}
  }
}

fn read_term(course: Course, calendar: Path) -> Term {
  Term.new(course, calendar_file.parse(calendar.display(), files.read_calendar(calendar)))
}

// Returns the sections of the report.
fn run(options: Options) -> List<Text> {
  claim if options.out is none { files.write_folder never called }
  claim before files.write_folder(_, _) { fill.fill_handouts returned _ and check_out returned _ }

  check_out(options)
  originals = files.read_folder(options.handouts.path())
  course = Course.new(originals.filter_map(file => some(handout.parse(file.name, try file.text()))))
  term = read_term(course, options.calendar.path())
  filled = fill.fill_handouts(course, term)

  var sections: List<Text> = [report.schedule(course, term)]
  attachments = originals.filter(file => file.text() is none)
  if not attachments.is_empty() {
    sections.push(
      report.section(
        "Not UTF-8 text, so not searched for marks",
        attachments.map(file => file.name),
      )
    )
  }

  if options.out is some(out) {
    dated = originals.map(file => if filled.get(file.name) is some(text) {
      files.File { ..file, contents: text.bytes }
    } else {
      file
    })

    leftovers = files.write_folder(out.path(), dated)
    sections.push("Wrote {dated.size.with_noun("file", "files")} to {out.text()}\n")
    if not leftovers.is_empty() {
      sections.push(report.section("Also there, perhaps with old dates", leftovers))
    }
  }

  sections
}

fn main() -> u8 {
  options = cli.read<Options>("syllabus") catch e { return cli.report(e) }
  io.write_stdout(run(options).join("\n")) catch failure {
    match failure {
      Mistakes(mistakes) => {
        for mistake in mistakes.remarks { io.print_error("{mistake}") }
        return 1
      }
      OutOverlapsInput(_) =>
        return io.report(2, "syllabus: --out can't hold an input, or be inside one")
      io.Error(e) => return io.report(2, "syllabus: {e}")
    }
  }

  0
}
