// What --previous adds to the report.
import server/scenarios { CommandResult, run_command, write_file }
import ../helpers { spring_text }
import ../main { Handouts, plain_fall, plain_spring, project, tuesday_fall, with_course }

test "compares with the previous term" with scenarios {
  with_course(project, spring_text, plain_fall, () => {
    write_file(
      "in/quiz.md",
      `{{deadline quiz = Tuesday of week 2}} {{deadline exam = end of finals}}`,
    )
    expected = """
      Changes of order:
        proposal (Jan 19) is now on the same day as quiz (Jan 19), and was before it

      Less working time:
        quiz: 0 working days after proposal (Jan 19), down from 1

      Not compared, as the previous calendar lacks a date:
        exam

      """
    expect run_command("in -c spring.txt -p fall.txt").stdout.ends_with(expected)
  })
}

const spring_with_break = plain_spring + "closed spring break: 2027-03-08 to 2027-03-12\n"

// Only spring has the break that the draft is due after.
fn draft_on(weekday: Str) -> Handouts {
  marks: List<Text> = [
    `Outline: {{deadline outline = Friday of week 2}}`,
    `Draft: {{deadline draft = the ` + weekday + ` after the spring break}}`,
    `Essay: {{deadline essay = Friday of week 9}}`,
  ]
  [("a.md", marks)]
}

test "tells of time lost to a deadline that the previous calendar can't date" with scenarios {
  with_course(draft_on("Monday"), spring_with_break, tuesday_fall, () => {
    expected = """
      Schedule:
        Friday, January 22  outline due  a.md:1
        Monday, March 15    draft due    a.md:2
        Friday, March 19    essay due    a.md:3

      Pile-ups: none

      Changes of order: none

      Less working time:
        essay: 4 working days after draft (Mar 15), down from 35

      Not compared, as the previous calendar lacks a date:
        draft

      """
    expect run_command("in -c spring.txt -p fall.txt") == CommandResult { stdout: expected }
  })
}

test "a deadline with no old date takes no time from one on its own day" with scenarios {
  with_course(draft_on("Friday"), spring_with_break, tuesday_fall, () => {
    expected = """
      Schedule:
        Friday, January 22  outline due  a.md:1
        Friday, March 19    draft due    a.md:2
        Friday, March 19    essay due    a.md:3

      Pile-ups:
        Friday, March 19: draft (Mar 19), essay (Mar 19)

      Changes of order: none

      Less working time: none

      Not compared, as the previous calendar lacks a date:
        draft

      """
    expect run_command("in -c spring.txt -p fall.txt") == CommandResult { stdout: expected }
  })
}

test "a deadline with no old date can't start work before the term does" with scenarios {
  marks: List<Text> = [
    `Essay: {{deadline essay = Friday of week 2}}`,
    `{{deadline survey = orientation}}`,
  ]
  spring = plain_spring + "closed: 2027-01-18\nperiod orientation: 2027-01-04"
  with_course([("a.md", marks)], spring, tuesday_fall, () => {
    expected = """
      Schedule:
        Monday, January 4   survey due  a.md:2
        Friday, January 22  essay due   a.md:1

      Pile-ups: none

      Changes of order: none

      Less working time:
        essay: 8 working days after Jan 11, down from 9

      Not compared, as the previous calendar lacks a date:
        survey

      """
    expect run_command("in -c spring.txt -p fall.txt") == CommandResult { stdout: expected }
  })
}

test "a deadline with no old assigned date still has its order compared" with scenarios {
  marks: List<Text> = [
    `{{deadline essay = meeting 3, assigned orientation}}`,
    `{{deadline quiz = Wednesday of week 2}}`,
  ]
  spring = plain_spring + "closed: 2027-01-18\nperiod orientation: 2027-01-12"
  with_course([("a.md", marks)], spring, plain_fall, () => {
    expected = """
      Schedule:
        Wednesday, January 20  essay due  a.md:1
        Wednesday, January 20  quiz due   a.md:2

      Pile-ups:
        Wednesday, January 20: essay (Jan 20), quiz (Jan 20)

      Changes of order:
        essay (Jan 20) is now on the same day as quiz (Jan 20), and was before it

      Less working time:
        quiz: 0 working days after essay (Jan 20), down from 2

      Not compared, as the previous calendar lacks a date:
        essay

      """
    expect run_command("in -c spring.txt -p fall.txt") == CommandResult { stdout: expected }
  })
}

// In `plain_fall`, the critique is on September 30.
const draft_at_critique: List<Text> = [
  `{{deadline outline = Friday of week 2}}`,
  `{{critique = meeting 10}}`,
  `{{deadline draft = the critique}}`,
]

test "last term's extension hides no loss of working time" with scenarios {
  spring = "term: 2027-01-11 to 2027-04-23\nmeets: Monday, Wednesday, Friday\ndue draft: 2027-02-03"
  with_course([("a.md", draft_at_critique)], spring, plain_fall + "due draft: 2026-10-02", () => {
    expected = """
      Schedule:
        Friday, January 22     outline due  a.md:1
        Monday, February 1     critique     a.md:2
        Wednesday, February 3  draft due    a.md:3  set by the calendar

      Pile-ups: none

      Changes of order: none

      Less working time:
        draft: 8 working days after outline (Jan 22), down from 15

      """
    expect run_command("in -c spring.txt -p fall.txt") == CommandResult { stdout: expected }
  })
}

test "last term's extension doesn't start the work on the day that it's due" with scenarios {
  fall = plain_fall + "{each("period", "due")} draft: 2026-10-02"
  with_course([("a.md", draft_at_critique)], plain_spring, fall, () => {
    expected = """
      Schedule:
        Friday, January 22      outline due  a.md:1
        Wednesday, February 10  critique     a.md:2
        Wednesday, February 10  draft due    a.md:3

      Pile-ups: none

      Changes of order: none

      Less working time:
        draft: 13 working days after outline (Jan 22), down from 15

      """
    expect run_command("in -c spring.txt -p fall.txt") == CommandResult { stdout: expected }
  })
}

test "last term's extension changes which deadline was the one before" with scenarios {
  marks: List<Text> = [`{{deadline quiz = meeting 6}}`, `{{deadline draft = Tuesday of week 3}}`]
  spring = "term: 2027-01-11 to 2027-04-23\nmeets: Monday, Wednesday, Friday\n"
  with_course([("a.md", marks)], spring, plain_fall + "due draft: 2026-09-25", () => {
    expected = """
      Schedule:
        Friday, January 22   quiz due   a.md:1
        Tuesday, January 26  draft due  a.md:2

      Pile-ups: none

      Changes of order: none

      Less working time:
        quiz: 9 working days after Jan 11, down from 12
        draft: 2 working days after quiz (Jan 22), down from 7

      """
    expect run_command("in -c spring.txt -p fall.txt") == CommandResult { stdout: expected }
  })
}
