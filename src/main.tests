// Runs the real main on a simulated machine. The tests of each feature are in command/, and they
// share what's here.
import server/scenarios { CommandResult, main_host, run_command, write_file }
import ./helpers { spring_text }

pub const plain_spring = "term: 2027-01-11 to 2027-04-23\nmeets: Monday, Wednesday\n"
pub const plain_fall = "term: 2026-08-31 to 2026-12-11\nmeets: Monday, Wednesday\n"
pub const tuesday_fall = "term: 2026-08-31 to 2026-12-11\nmeets: Tuesday, Thursday\n"

// Six meetings, which is one more than `short_term` has.
pub const short_fall = "term: 2026-09-01 to 2026-09-17\nmeets: Tuesday, Thursday\n"

// The name and the lines of each.
pub type Handouts = List<(Text, List<Text>)>

// Runs the scene with the handouts in the folder `in`, and the calendars in spring.txt and
// fall.txt.
pub fn with_course(handouts: Handouts, spring: Str = plain_spring, fall: Str? = none, scene: fn()) {
  scenarios.run(main, autostart: false, () => {
    for (name, lines) in handouts { write_file("in/" + name, lines.join("\n")) }
    write_file("spring.txt", spring)
    if fall is some(text) { write_file("fall.txt", text) }
    scene()
  })
}

pub const proposal = `Due {{deadline proposal = Monday of week 2, later if closed}}.`

pub const project: Handouts = [
  ("project/proposal.md", [proposal]),
  ("syllabus.md", [`{{kickoff = first meeting}}, then {{proposal, short}}.`]),
]

// The path of each file on the machine, in order.
pub fn all_files() -> List<Text> { main_host().edit_disk(disk => disk.files.keys().sorted()) }

pub fn has_folder(path: Str) -> Bool { main_host().edit_disk(disk => disk.is_folder(path)) }

// The lines under a heading of the report.
pub fn section(report: Str, title: Str) -> List<Text> {
  rest = report.cut_text("\n{title}:\n").1 else ""
  rest.cut_text("\n\n").0.lines().map(line => "{line.trim()}")
}

test "a mistake in a mark or a calendar exits with 1, and a missing file with 2" with scenarios {
  with_course(project, spring_text, () => {
    write_file("in/loop.md", `{{a = a}}`)
    expect run_command("in -c spring.txt") == CommandResult {
      exit_code: 1,
      stderr: "loop.md:1: circular definition: a -> a\nloop.md:1: this depends on \"a\", which has no date\n",
    }

    write_file("bad", "meets: often")
    expect run_command("in -c bad")
      == CommandResult { exit_code: 1, stderr: "bad:1: \"often\" isn't a weekday\n" }
    expect run_command("in -c x")
      == CommandResult { exit_code: 2, stderr: "syllabus: \"x\": no such file or folder\n" }
  })
}
