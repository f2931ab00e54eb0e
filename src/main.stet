import cli
import io
import ./calendar_file
import ./compare
import ./copies { are_dated_copies, check_encodings, dated_copies, handouts_in }
import ./course { Course }
import ./files
import ./fill
import ./pile_up { PileRule, PileSize, Window, pile_ups }
import ./plan
import ./remark { Mistakes }
import ./report { Report, schedule_lines }
import ./term { Term }
import ./term_pair { TermPair }
import ./wording
import ./worth_a_look

// Moves the marked dates in a folder of handouts onto a term's calendar.
data Options {
  handouts: cli.File,
  calendar: cli.File,        // the new term's calendar
  previous: cli.File?,       // the previous term's calendar, to compare deadlines with
  out: cli.File?,            // the folder to write the dated handouts to. Without it, only report
  pile_up: PileSize = 2,     // how many deadlines close together make a pile-up
  pile_up_days: Window = 3,  // how many days in a row count as close together
}

Options is cli.Cli {
  handouts as "HANDOUTS",
  calendar as "-c --calendar FILE",
  previous as "-p --previous FILE",
  out as "-o --out FOLDER"
}

type OutOverlapsInput {}

fn check_out(options: Options) {
  claim if succeeds and options.out is some(out) {
    files.overlap(out: out.path(), input: options.handouts.path()) returned false
      and files.overlap(out: out.path(), input: options.calendar.path()) returned false
      and if options.previous is some(previous) {
        files.overlap(out: out.path(), input: previous.path()) returned false
      }
  }

  out = options.out else return
  if files.overlap(out.path(), options.handouts.path())
      or files.overlap(out.path(), options.calendar.path())
      or (options.previous is some(previous) and files.overlap(out.path(), previous.path())) {
    fail OutOverlapsInput {}
  }
}

fn read_term(course: Course, calendar: Path) -> Term {
  Term.new(course, calendar_file.parse(calendar.display(), files.read_calendar(calendar)))
}

fn run(options: Options) -> Report {
  claim never uses files except [files.read, files.write_folder]
  claim if options.out is none { files.write_folder never called }
  claim before files.write_folder(path, _) {
    options.out is some(out) and path == out.path() and check_out(options: options) returned _
  }

  claim before files.write_folder(_, _) { fill.fill_handouts returned _ and check_out returned _ }

  // What's written is the folder that was read, dated by the new calendar and not the previous one.
  claim before files.write_folder(_, dated) {
    any files.read_folder(folder) returned originals {
      any read_term(marked, calendar) returned term {
        folder == options.handouts.path()
          and calendar == options.calendar.path()
          and identical(marked.handouts, handouts_in(originals))
          and (marked.plan is not some(found)
            or (term.fits(found)
              and any each in marked.handouts { plan.is_split_from(found, each.pieces) }))
          and are_dated_copies(marked, term, originals, dated)
      }
    }
  }

  claim if succeeds and options.out is not none { files.write_folder returned _ }

  // A circle or a mark with no date also stops a run that only reports.
  claim if succeeds { fill.fill_handouts returned _ }

  check_out(options)
  originals = files.read_folder(options.handouts.path())
  check_encodings(originals)
  course = Course.new(handouts_in(originals))
  term = read_term(course, options.calendar.path())
  filled = fill.fill_handouts(course, term)
  prove course.plan is not some(found) or term.fits(found)

  rule = PileRule { size: options.pile_up, days: options.pile_up_days }
  var report = Report {}
  report.add("Schedule", schedule_lines(course, term))
  report.add_if_any("Dropped lessons", term.placement.dropped.keys())
  report.add_if_any("Spare meetings", term.placement.spare.map(day => wording.day_text(day)))
  report.add("Pile-ups", pile_ups(course, term, rule))
  if options.previous is some(file) {
    previous = read_term(course, file.path())
    terms = TermPair.of(course, previous, term)
    time = compare.working_time(terms)
    report.add("Changes of order", compare.order_changes(terms))
    report.add("Less working time", time.shorter)
    report.add_if_any("Not compared, as the previous calendar lacks a date", time.not_compared)
  }

  report.add_if_any("Worth a look", worth_a_look.lines(course, term))

  attachments = originals.filter(file => file.text() is none).map(file => file.name)
  report.add_if_any("Not UTF-8 text, so not searched for marks", attachments)

  if options.out is some(out) {
    dated = dated_copies(originals, filled)
    prove are_dated_copies(course, term, originals, dated)
    leftovers = files.write_folder(out.path(), dated)
    report.add_sentence("Wrote {dated.size.with_noun("file", "files")} to {out.text()}")
    report.add_if_any("Also there, perhaps with old dates", leftovers)
  }

  report
}

fn print_originals(paths: [Text]) {
  for path in paths {
    io.print_error("syllabus: {path} may be an original, as it holds \{\{ and its copy doesn't")
  }

  io.print_error(
    "syllabus: nothing was written. Are the two folders swapped? "
      + "If those are only old copies, remove them"
  )
}

fn main() -> u8 {
  // Nothing but `run` changes a file, and it does so only through `files.write_folder`.
  claim never uses files except [files.read, run]

  options = cli.read<Options>("syllabus") catch e { return cli.report(e) }
  io.write_stdout(run(options).text()) catch failure {
    match failure {
      Mistakes(mistakes) => {
        for mistake in mistakes.remarks { io.print_error("{mistake}") }
        return 1
      }
      OutOverlapsInput(_) =>
        return io.report(2, "syllabus: --out can't hold an input, or be inside one")
      files.MayBeOriginals(found) => {
        print_originals(found.paths)
        return 2
      }
      io.Error(e) => return io.report(2, "syllabus: {e}")
    }
  }

  0
}
