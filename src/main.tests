// These tests run the real main on a simulated machine.
import server/scenarios { CommandResult, run_command, write_file }
import ./helpers { spring_text }

const proposal = `Due {{deadline proposal = Monday of week 2, later if closed}}.`

fn with_course(scene: fn()) {
  scenarios.run(
    main,
    autostart: false,
    files: [
      ("spring", spring_text),
      ("in/project/proposal.md", proposal),
      ("in/syllabus.md", `{{kickoff = first meeting}}, then {{proposal, short}}.`),
    ],
    scene,
  )
}

test "prints the schedule" with scenarios {
  with_course(() => {
    expected = """
      Schedule:
        Monday, January 11   kickoff       syllabus.md:1
        Tuesday, January 19  proposal due  project/proposal.md:1  moved from Monday, January 18

      """
    expect run_command("in -c spring") == CommandResult { stdout: expected }
  })
}

test "passes over hidden files and backups, and names files that aren't text" with scenarios {
  with_course(() => {
    for name in [".swap", "project/.swap", "syllabus.md~"] { write_file("in/" + name, proposal) }
    write_file("in/latin1.txt", concat([`{{proposal}}`, [0xe9]]))
    result = run_command("in -c spring")
    expect result.exit_code == 0
    expect result.stdout.ends_with("\nNot UTF-8 text, so not searched for marks:\n  latin1.txt\n")
  })
}

test "a mistake in a mark or a calendar exits with 1, and a missing file with 2" with scenarios {
  with_course(() => {
    write_file("in/loop.md", `{{a = a}}`)
    expect run_command("in -c spring") == CommandResult {
      exit_code: 1,
      stderr: "loop.md:1: circular definition: a -> a\nloop.md:1: this depends on \"a\", which has no date\n",
    }

    write_file("bad", "meets: often")
    expect run_command("in -c bad")
      == CommandResult { exit_code: 1, stderr: "bad:1: \"often\" isn't a weekday\n" }
    expect run_command("in -c x")
      == CommandResult { exit_code: 2, stderr: "syllabus: \"x\": no such file or folder\n" }
  })
}
