import cli
import io
import ./calendar_file
import ./course { Course }
import ./files
import ./fill
import ./handout
import ./remark { Mistakes }
import ./report
import ./term { Term }

// Moves the marked dates in a folder of handouts onto a term's calendar.
data Options {
  handouts: cli.File,
  calendar: cli.File,  // the new term's calendar
}

Options is cli.Cli { handouts as "HANDOUTS", calendar as "-c --calendar FILE" }

fn read_term(course: Course, calendar: cli.File) -> Term {
  Term.new(course, calendar_file.parse(calendar.text(), files.read_calendar(calendar.path())))
}

// Returns the sections of the report.
fn run(options: Options) -> List<Text> {
  originals = files.read_folder(options.handouts.path())
  course = Course.new(originals.filter_map(file => some(handout.parse(file.name, try file.text()))))
  term = read_term(course, options.calendar)
  _ = fill.fill_handouts(course, term)

  var sections: List<Text> = [report.schedule(course, term)]
  attachments = originals.filter(file => file.text() is none)
  if not attachments.is_empty() {
    sections.push(
      report.section(
        "Not UTF-8 text, so not searched for marks",
        attachments.map(file => file.name),
      )
    )
  }

  sections
}

fn main() -> u8 {
  options = cli.read<Options>("syllabus") catch e { return cli.report(e) }
  io.write_stdout(run(options).join("\n")) catch failure {
    match failure {
      Mistakes(mistakes) => {
        for mistake in mistakes.remarks { io.print_error("{mistake}") }
        return 1
      }
      io.Error(e) => return io.report(2, "syllabus: {e}")
    }
  }

  0
}
