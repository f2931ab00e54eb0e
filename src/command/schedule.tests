// The parts of the report that every run prints: the schedule and the pile-ups.
import server/scenarios { CommandResult, run_command, write_file }
import ../helpers { spring_text }
import ../main { project, with_course }

test "prints the schedule" with scenarios {
  with_course(project, spring_text, () => {
    expected = """
      Schedule:
        Monday, January 11   kickoff       syllabus.md:1
        Tuesday, January 19  proposal due  project/proposal.md:1  moved from Monday, January 18

      Pile-ups: none

      """
    expect run_command("in -c spring.txt") == CommandResult { stdout: expected }
  })
}

test "the command line says what a pile-up is" with scenarios {
  with_course(project, spring_text, () => {
    write_file("in/quiz.md", `{{deadline quiz = 3 days after proposal}}`)
    expect run_command("in -c spring.txt").stdout.ends_with("Pile-ups: none\n")
    expect run_command("in -c spring.txt --pile-up-days 4").stdout
      .ends_with("Pile-ups:\n  January 19–22: proposal (Jan 19), quiz (Jan 22)\n")
    expect run_command("in -c spring.txt --pile-up 1").exit_code == 2
  })
}
