// A calendar's due lines, which set a deadline for one term.
import server/scenarios { CommandResult, read_file, run_command }
import ../helpers { short_term }
import ../main { Handouts, all_files, has_folder, plain_spring, section, short_fall, with_course }

const work_plan: List<Text> = [
  `Proposal: {{deadline proposal = the fifth meeting}}`,
  `Work plan: {{deadline work plan = a week after the proposal, later if closed}}`,
]

// Lines that are added to this start at line 5.
const two_holidays = plain_spring + "closed: 2027-01-18\nclosed: 2027-02-03\n"

test "a due line sets a deadline in every handout, and others follow it" with scenarios {
  handouts: Handouts = [
    ("a.md", work_plan),
    ("b.md", [`{{proposal, short}}, then {{work plan, short}}`]),
  ]
  with_course(handouts, two_holidays + "due proposal: 2027-01-29", () => {
    expected = """
      Schedule:
        Friday, January 29  proposal due   a.md:1  set by the calendar
        Friday, February 5  work plan due  a.md:2

      Pile-ups: none

      Wrote 2 files to out

      """
    expect run_command("in -c spring.txt -o out") == CommandResult { stdout: expected }
    expect read_file("out/a.md") == "Proposal: Friday, January 29\nWork plan: Friday, February 5"
    expect read_file("out/b.md") == "Jan 29, then Feb 5"
  })
}

test "a deadline that's set on a closed day follows its direction" with scenarios {
  with_course([("a.md", work_plan)], two_holidays + "due The Work Plan: 2027-02-06", () => {
    expected = """
      Schedule:
        Wednesday, January 27  proposal due   a.md:1
        Monday, February 8     work plan due  a.md:2  set by the calendar, moved from Saturday, February 6

      Pile-ups: none

      """
    expect run_command("in -c spring.txt") == CommandResult { stdout: expected }
  })
}

test "a deadline that's set on a closed day needs a direction" with scenarios {
  with_course([("a.md", work_plan)], two_holidays + "due proposal: 2027-01-30", () => {
    stderr = """
      a.md:1: this deadline lands on Saturday, January 30, which is closed. Add "earlier if closed", "later if closed" or "stay if closed"
      a.md:2: this depends on "proposal", which has no date

      """
    expect run_command("in -c spring.txt -o out") == CommandResult { exit_code: 1, stderr }
    expect read_file("out/a.md") is none
  })
}

test "a set deadline's phrase needn't give a date" with scenarios {
  marks: List<Text> = [
    `{{deadline prototype = the last teaching day before the midterm break}}`,
    `{{deadline report = meeting 23}}`,
    `{{deadline slides = 2 days after the report}}`,
  ]
  summer = """
    term: 2027-05-17 to 2027-06-25
    meets: Monday, Wednesday
    due prototype: 2027-06-04
    due report: 2027-06-23
    """
  with_course([("a.md", marks)], summer, () => {
    expected = """
      Schedule:
        Friday, June 4      prototype due  a.md:1  set by the calendar
        Wednesday, June 23  report due     a.md:2  set by the calendar
        Friday, June 25     slides due     a.md:3

      Pile-ups:
        June 23–25: report (Jun 23), slides (Jun 25)

      """
    expect run_command("in -c spring.txt") == CommandResult { stdout: expected }
  })
}

test "a due line can't break a circle, so nothing is written" with scenarios {
  marks: List<Text> = [
    `{{deadline essay = the day after the draft}}`,
    `{{deadline draft = the day before the essay}}`,
  ]
  with_course([("a.md", marks)], plain_spring + "due essay: 2027-01-20", () => {
    stderr = """
      a.md:1: circular definition: essay -> draft -> essay
      a.md:1: this depends on "draft", which has no date
      a.md:2: this depends on "essay", which has no date

      """
    expect run_command("in -c spring.txt -o out") == CommandResult { exit_code: 1, stderr }
    expect all_files() == ["in/a.md", "spring.txt"] and not has_folder("out")
  })
}

test "the new calendar's due line has to name a deadline" with scenarios {
  name = each("kickoff", "propsal")
  marks = work_plan + [`We start on {{kickoff = the first meeting}}`]
  with_course([("a.md", marks)], two_holidays + "due {name}: 2027-01-13", () => {
    stderr = "spring.txt:5: \"{name}\" isn't the name of a deadline\n"
    expect run_command("in -c spring.txt -o out") == CommandResult { exit_code: 1, stderr }
    expect read_file("out/a.md") is none
  })
}

test "a deadline can't be set twice" with scenarios {
  spring = two_holidays + "due proposal: 2027-01-29\ndue proposal: 2027-02-01"
  with_course([("a.md", work_plan)], spring, () => {
    stderr = "spring.txt:6: \"proposal\" already has dates, at spring.txt:5\n"
    expect run_command("in -c spring.txt") == CommandResult { exit_code: 1, stderr }
  })
}

test "what's worth a look is where a deadline is set, and not its phrase" with scenarios {
  marks: List<Text> = [
    `{{deadline quiz = Monday of week 2}}`,
    `{{deadline essay = meeting 9, assigned meeting 2}}`,
  ]
  spring = two_holidays + "due quiz: 2027-01-19\ndue essay: 2026-02-12"
  with_course([("a.md", marks)], spring, () => {
    expect section(run_command("in -c spring.txt").stdout, "Worth a look") == [
      "a.md:2: essay is due Thursday, February 12, outside the term",
      "a.md:2: essay is due Thursday, February 12, before it's assigned",
    ]
  })
}

test "each calendar's due lines set its own term's dates" with scenarios {
  fall = """
    term: 2026-08-31 to 2026-12-11
    meets: Tuesday, Thursday
    due work plan: 2026-09-24
    due old essay: 2026-10-01
    """
  marks = work_plan + [`Quiz: {{deadline quiz = Thursday of week 3}}`]
  with_course([("a.md", marks)], two_holidays + "due proposal: 2027-01-29", fall, () => {
    expected = """
      Schedule:
        Thursday, January 28  quiz due       a.md:3
        Friday, January 29    proposal due   a.md:1  set by the calendar
        Friday, February 5    work plan due  a.md:2

      Pile-ups:
        January 28–29: quiz (Jan 28), proposal (Jan 29)

      Changes of order:
        proposal (Jan 29) is now after quiz (Jan 28), and was before it

      Less working time:
        proposal: 1 working day after quiz (Jan 28), down from 11
        work plan: 4 working days after proposal (Jan 29), down from 7

      """
    expect run_command("in -c spring.txt -p fall.txt") == CommandResult { stdout: expected }
  })
}

test "a set deadline can follow a lesson that's dropped" with scenarios {
  rows: List<Text> = [
    `{{lesson: sketching}}{{this day, short}}|Sketching|{{this due}}`,
    `{{lesson: color}}{{this day, short}}|Color|{{this due}}`,
    `{{lesson: interviews}}{{this day, short}}|Interviews|{{this due}}`,
    `{{lesson: ethics, optional}}{{this day, short}}|Ethics|{{this due}}`,
    `{{lesson: testing}}{{this day, short}}|Testing|{{this due}}`,
    `{{lesson: demos = the last meeting}}{{this day, short}}|Demos|{{this due}}`,
    `{{end plan}}`,
  ]
  work: List<Text> = [
    `Brief: {{deadline brief = Friday of week 1}}`,
    `Essay: {{deadline essay = the Friday after ethics}}`,
  ]
  spring = "{short_term}\ndue essay: 2027-01-21"
  with_course([("plan.md", rows), ("work.md", work)], spring, short_fall, () => {
    expected = """
      Schedule:
        Monday, January 11     sketching   plan.md:1
        Wednesday, January 13  color       plan.md:2
        Friday, January 15     brief due   work.md:1
        Wednesday, January 20  interviews  plan.md:3
        Thursday, January 21   essay due   work.md:2  set by the calendar
        Monday, January 25     testing     plan.md:5
        Wednesday, January 27  demos       plan.md:6

      Dropped lessons:
        ethics

      Pile-ups: none

      Changes of order: none

      Less working time:
        essay: 3 working days after brief (Jan 15), down from 5

      Wrote 2 files to out

      """
    expect run_command("in -c spring.txt -p fall.txt -o out") == CommandResult { stdout: expected }
    expect read_file("out/plan.md") == """
      Jan 11|Sketching|
      Jan 13|Color|brief (Jan 15)
      Jan 20|Interviews|essay (Jan 21)
      Jan 25|Testing|
      Jan 27|Demos|

      """
  })
}
