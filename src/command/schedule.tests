// The parts of the report that every run prints: the schedule and the pile-ups.
import server/scenarios { CommandResult, run_command, write_file }
import ../helpers { spring_text }
import ../main { project, with_course }

test "prints the schedule" with scenarios {
  with_course(project, spring_text, () => {
    expected = """
      Schedule:
        Monday, January 11   kickoff       syllabus.md:1
        Tuesday, January 19  proposal due  project/proposal.md:1  moved from Monday, January 18

      Pile-ups: none

      """
    expect run_command("in -c spring.txt") == CommandResult { stdout: expected }
  })
}

test "the schedule has ranges and moves, by the calendar's own weekend" with scenarios {
  marks: List<Text> = [
    `{{workshop = week 2}}`,
    `{{studio = meeting 6 to meeting 8}}`,
    `{{deadline sketch = meeting 2}}`,
    `{{deadline brief = Friday of week 2, earlier if closed}}`,
    `{{deadline poster = Saturday of week 3, later if closed}}`,
  ]
  spring = """
    term: 2027-01-10 to 2027-04-22
    meets: Sunday, Tuesday
    weekend: Friday, Saturday
    no class: 2027-01-12
    extra class: 2027-01-16
    """
  with_course([("a.md", marks)], spring, () => {
    expected = """
      Schedule:
        Saturday, January 16     sketch due  a.md:3
        January 17–23            workshop    a.md:1
        Thursday, January 21     brief due   a.md:4  moved from Friday, January 22
        January 26 – February 2  studio      a.md:2
        Sunday, January 31       poster due  a.md:5  moved from Saturday, January 30

      Pile-ups: none

      """
    expect run_command("in -c spring.txt") == CommandResult { stdout: expected }
  })
}

test "the command line says what a pile-up is" with scenarios {
  with_course(project, spring_text, () => {
    write_file("in/quiz.md", `{{deadline quiz = 3 days after proposal}}`)
    expect run_command("in -c spring.txt").stdout.ends_with("Pile-ups: none\n")
    expect run_command("in -c spring.txt --pile-up-days 4").stdout
      .ends_with("Pile-ups:\n  January 19–22: proposal (Jan 19), quiz (Jan 22)\n")
    expect run_command("in -c spring.txt --pile-up 1").exit_code == 2
  })
}

test "fewer deadlines than --pile-up says aren't a pile-up" with scenarios {
  marks: List<Text> = [
    `{{deadline quiz = Monday of week 3}}`,
    `{{deadline essay = Wednesday of week 3}}`,
    `{{deadline lab = Friday of week 3}}`,
    `{{deadline poster = Monday of week 6}}`,
    `{{deadline talk = Tuesday of week 6}}`,
  ]
  with_course([("a.md", marks)], () => {
    expected = """
      Schedule:
        Monday, January 25     quiz due    a.md:1
        Wednesday, January 27  essay due   a.md:2
        Friday, January 29     lab due     a.md:3
        Monday, February 15    poster due  a.md:4
        Tuesday, February 16   talk due    a.md:5

      Pile-ups:
        January 25–29: quiz (Jan 25), essay (Jan 27), lab (Jan 29)

      """
    expect run_command("in -c spring.txt --pile-up 3 --pile-up-days 5")
      == CommandResult { stdout: expected }
  })
}
