// The class-by-class plan.
import server/scenarios { CommandResult, read_file, run_command }
import ../helpers { short_term }
import ../main { short_fall, with_course }

test "lays out the plan, with its holidays and what's due" with scenarios {
  rows: List<Text> = [
    `#|Date|Topic|Due`,
    `{{lesson: demos = the last meeting}}{{this number}}|{{this day, short}}|Demos|{{this due}}`,
    `{{lesson: sketching}}{{this number}}|{{this day, short}}|Sketching|{{this due}}`,
    `{{lesson: interviews}}{{this number}}|{{this day, short}}|Interviews|{{this due}}`,
    `{{lesson: guest = meeting 2}}{{this number}}|{{this day, short}}|Guest|{{this due}}`,
    `{{spare row}}{{this number}}|{{this day, short}}|Studio|{{this due}}`,
    `{{off row}}{{this number}}|{{this day, short}}|{{this title}}|{{this due}}`,
    `{{end plan}}Bring a pencil.`,
    "",
  ]
  work: List<Text> = [
    `Quiz: {{deadline quiz = the Friday after the interviews}}`,
    `Report: {{deadline UX Report = a week after sketching, later if closed}}`,
    `Notes: {{deadline notes = interviews}}`,
    `Survey: {{deadline survey = 3 days before sketching}}`,
  ]
  with_course([("plan.md", rows), ("work.md", work)], short_term, () => {
    expected = """
      Schedule:
        Friday, January 8      survey due     work.md:4
        Monday, January 11     sketching      plan.md:3
        Wednesday, January 13  guest          plan.md:5
        Tuesday, January 19    ux report due  work.md:2  moved from Monday, January 18
        Wednesday, January 20  interviews     plan.md:4
        Wednesday, January 20  notes due      work.md:3
        Friday, January 22     quiz due       work.md:1
        Wednesday, January 27  demos          plan.md:2

      Spare meetings:
        Monday, January 25

      Pile-ups:
        January 19–22: ux report (Jan 19), notes (Jan 20), quiz (Jan 22)

      Worth a look:
        work.md:4: survey is due Friday, January 8, outside the term

      Wrote 2 files to out

      """
    expect run_command("in -c spring.txt -o out") == CommandResult { stdout: expected }
    expect read_file("out/plan.md") == """
      #|Date|Topic|Due
      1|Jan 11|Sketching|survey (Jan 8)
      2|Jan 13|Guest|
      |Jan 18|MLK Day|UX Report (Jan 19)
      3|Jan 20|Interviews|notes (Jan 20), quiz (Jan 22)
      4|Jan 25|Studio|
      5|Jan 27|Demos|
      Bring a pencil.

      """
  })
}

test "a lesson that's held to a holiday is a mistake" with scenarios {
  rows: List<Text> = [
    `{{lesson: sketching}}{{this day}}: Sketching`,
    `{{lesson: guest = Monday of week 2}}{{this day}}: Guest`,
    `{{spare row}}{{this day}}: Studio`,
    `{{end plan}}`,
  ]
  with_course([("plan.md", rows)], short_term, () => {
    expect run_command("in -c spring.txt -o out") == CommandResult {
      exit_code: 1,
      stderr: "plan.md:2: \"guest\" is held to Monday, January 18, which isn't a meeting\n",
    }

    expect read_file("out/plan.md") is none
  })
}

test "a held lesson can't depend on a flowing one, even through a deadline" with scenarios {
  rows: List<Text> = [
    `{{lesson: sketching}}{{this day}}: Sketching`,
    `{{lesson: critique = the meeting after the draft}}{{this day}}: Critique`,
    `{{spare row}}{{this day}}: Studio`,
    `{{end plan}}`,
  ]
  work = `Draft: {{deadline draft = the Friday after sketching}}`
  with_course([("plan.md", rows), ("work.md", [work])], short_term, () => {
    stderr = """
      plan.md:1: circular definition: sketching -> critique -> draft -> sketching
      plan.md:2: the plan can't be laid out, as "critique" has no date
      plan.md:2: this depends on "draft", which has no date
      work.md:1: this depends on "sketching", which has no date

      """
    expect run_command("in -c spring.txt -o out") == CommandResult { exit_code: 1, stderr }
  })
}

const crowded_plan: List<Text> = [
  `{{lesson: sketching}}{{this day}}: Sketching`,
  `{{lesson: color, optional}}{{this day}}: Color`,
  `{{lesson: history, optional}}{{this day}}: History. Read by {{2 days before history}}`,
  `{{lesson: interviews}}{{this day}}: Interviews`,
  `{{lesson: ethics, optional}}{{this day}}: Ethics`,
  `{{lesson: testing}}{{this day}}: Testing`,
  `{{lesson: demos = the last meeting}}{{this day}}: Demos`,
  `{{end plan}}`,
]

test "drops the last optional lessons, and says which" with scenarios {
  with_course([("plan.md", crowded_plan)], short_term, () => {
    expected = """
      Schedule:
        Monday, January 11     sketching   plan.md:1
        Wednesday, January 13  color       plan.md:2
        Wednesday, January 20  interviews  plan.md:4
        Monday, January 25     testing     plan.md:6
        Wednesday, January 27  demos       plan.md:7

      Dropped lessons:
        history
        ethics

      Pile-ups: none

      Wrote 1 file to out

      """
    expect run_command("in -c spring.txt -o out") == CommandResult { stdout: expected }
    expect read_file("out/plan.md") == """
      Monday, January 11: Sketching
      Wednesday, January 13: Color
      Wednesday, January 20: Interviews
      Monday, January 25: Testing
      Wednesday, January 27: Demos

      """
  })
}

test "a deadline that needs a dropped lesson stops the run" with scenarios {
  work = `Essay: {{deadline essay = the Friday after ethics}}`
  with_course([("plan.md", crowded_plan), ("work.md", [work])], short_term, () => {
    expect run_command("in -c spring.txt -o out") == CommandResult {
      exit_code: 1,
      stderr: "work.md:1: this depends on \"ethics\", which this term drops\n",
    }
  })
}

test "says how many too few meetings there are, if dropping can't suffice" with scenarios {
  rows =
    crowded_plan.map(row => row.replace("color, optional", "color").replace("y, optional", "y"))
  with_course([("plan.md", rows)], short_term, () => {
    stderr = """
      plan.md:1: the term has 1 too few meetings for the plan's lessons
      plan.md:3: this depends on "history", which has no date

      """
    expect run_command("in -c spring.txt -o out") == CommandResult { exit_code: 1, stderr }
  })
}

test "compares with the lessons as the previous calendar places them" with scenarios {
  rows: List<Text> = [
    `{{lesson: sketching}}{{this day}}: Sketching`,
    `{{lesson: history, optional}}{{this day}}: History`,
    `{{lesson: interviews}}{{this day}}: Interviews`,
    `{{lesson: models}}{{this day}}: Models`,
    `{{lesson: testing}}{{this day}}: Testing`,
    `{{lesson: demos = the last meeting}}{{this day}}: Demos`,
    `{{end plan}}`,
  ]
  work: List<Text> = [
    `Brief: {{deadline brief = Friday of week 1}}`,
    `Notes: {{deadline notes = interviews}}`,
    `Prototype: {{deadline prototype = testing, assigned sketching}}`,
  ]
  with_course([("plan.md", rows), ("work.md", work)], short_term, short_fall, () => {
    expected = """
      Schedule:
        Monday, January 11     sketching      plan.md:1
        Wednesday, January 13  interviews     plan.md:3
        Wednesday, January 13  notes due      work.md:2
        Friday, January 15     brief due      work.md:1
        Wednesday, January 20  models         plan.md:4
        Monday, January 25     testing        plan.md:5
        Monday, January 25     prototype due  work.md:3
        Wednesday, January 27  demos          plan.md:6

      Dropped lessons:
        history

      Pile-ups:
        January 13–15: notes (Jan 13), brief (Jan 15)

      Changes of order:
        brief (Jan 15) is now after notes (Jan 13), and was before it

      Less working time:
        brief: 2 working days after notes (Jan 13), down from 3
        prototype: 9 working days after sketching (Jan 11), down from 10

      """
    expect run_command("in -c spring.txt -p fall.txt") == CommandResult { stdout: expected }
  })
}
