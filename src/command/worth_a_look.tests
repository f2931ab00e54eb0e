// The report's "Worth a look".
import server/scenarios { CommandResult, run_command }
import ../main { plain_spring, with_course }

test "points out days off that change nothing in the term" with scenarios {
  days_off = """
    closed: 2026-01-18 "Martin Luther King Day"
    closed: 2026-11-11 to 2026-11-12
    closed: 2027-02-03
    no class: 2027-03-23
    no class: 2027-02-03
    closed summer break: 2027-06-23 to 2027-06-30
    no class: 2027-04-26
    """
  with_course([("a.md", [`Quiz: {{deadline quiz = meeting 3}}`])], plain_spring + days_off, () => {
    expected = """
      Schedule:
        Monday, January 18  quiz due  a.md:1

      Pile-ups: none

      Worth a look:
        spring.txt:3: this closed date is far from the term
        spring.txt:8: this closed date is far from the term
        spring.txt:6: this cancels no class
        spring.txt:9: this cancels no class

      """
    expect run_command("in -c spring.txt") == CommandResult { stdout: expected }
  })
}

test "points out periods and closed dates that keep last year's year" with scenarios {
  lines = """
    period finals: 2026-04-28 to 2026-05-04
    closed midterm break: 2026-03-08 to 2027-03-12
    closed: 2026-01-19
    period advising: 2026-11-12
    period signup: 2026-11-11
    period catalog: 2024-01-01 to 2026-01-01
    """
  with_course([("a.md", [`{{review = meeting 5}}`])], plain_spring + lines, () => {
    expected = """
      Schedule:
        Monday, March 29  review  a.md:1

      Pile-ups: none

      Worth a look:
        spring.txt:3: this period is far from the term
        spring.txt:4: this range is longer than a year
        spring.txt:5: this closed date is far from the term
        spring.txt:7: this period is far from the term
        spring.txt:8: this period is far from the term

      """
    expect run_command("in -c spring.txt") == CommandResult { stdout: expected }
  })
}

test "points out a term or a period of more than 366 days" with scenarios {
  calendar = """
    term: 2026-01-11 to 2027-04-23
    meets: Monday, Wednesday
    period lease: 2026-06-01 to 2027-06-01
    period grant: 2026-06-01 to 2027-06-02
    """
  with_course([("a.md", [`{{review = meeting 5}}`])], calendar, () => {
    expected = """
      Schedule:
        Monday, January 26  review  a.md:1

      Pile-ups: none

      Worth a look:
        spring.txt:1: this range is longer than a year
        spring.txt:4: this range is longer than a year

      """
    expect run_command("in -c spring.txt") == CommandResult { stdout: expected }
  })
}

test "points out a holiday at the start or the end of a range that isn't all closed"
    with scenarios {
  days_off = """
    closed: 2027-01-18
    closed break: 2027-03-08 to 2027-03-12
    period finals: 2027-04-26 to 2027-04-30
    closed: 2027-04-30
    """
  lines: List<Text> = [
    `{{the first day of week 2}}`,
    `{{the start of week 2}}`,
    `{{Monday of week 2}}`,
    `{{the end of week 2}}`,
    `{{the start of week 2, stay if closed}}`,
    `{{start of the break}}`,
    `{{end of finals}}`,
    `{{the second day of week 2}}`,
  ]
  with_course([("a.md", lines)], plain_spring + days_off, () => {
    expected = """
      Schedule: none

      Pile-ups: none

      Worth a look:
        a.md:1: Monday, January 18 is a closed day
        a.md:2: Monday, January 18 is a closed day
        a.md:3: Monday, January 18 is a closed day
        a.md:7: Friday, April 30 is a closed day

      """
    expect run_command("in -c spring.txt") == CommandResult { stdout: expected }
  })
}

test "points out a weekday outside the term, and work that's due too soon" with scenarios {
  lines: List<Text> = [
    `Read chapter 1 by {{Monday of week 1}}.`,
    `The party is on {{party = Friday of the last week}}.`,
    `Essay: {{deadline essay = meeting 3, assigned meeting 4}}`,
    `Quiz: {{deadline quiz = Wednesday of week 5, assigned week 5}}`,
    `Come on {{party}}. Grades follow by {{2 weeks after the end of term}}.`,
  ]
  spring = "term: 2027-01-13 to 2027-04-21\nmeets: Monday, Wednesday\n"
  with_course([("a.md", lines)], spring, () => {
    expected = """
      Schedule:
        Wednesday, January 20   essay due  a.md:3
        Wednesday, February 10  quiz due   a.md:4
        Friday, April 23        party      a.md:2

      Pile-ups: none

      Worth a look:
        a.md:1: Monday, January 11 is outside the term
        a.md:2: Friday, April 23 is outside the term
        a.md:3: essay is due Wednesday, January 20, before it's assigned

      """
    expect run_command("in -c spring.txt") == CommandResult { stdout: expected }
  })
}

test "lists each kind of slip in turn, and a weekday of a break that's all closed" with scenarios {
  marks: List<Text> = [
    `{{deadline essay = meeting 3, assigned meeting 4}}`,
    `{{Monday of week 1}}`,
    `{{deadline grades = a week after the end of term}}`,
    `{{deadline survey = a week before the start of term}}`,
    `{{Monday of the break}}`,
    `{{second day of the break}}`,
  ]
  spring = """
    term: 2027-01-13 to 2027-04-21
    meets: Monday, Wednesday
    closed break: 2027-03-08 to 2027-03-12
    no class: 2027-03-23
    closed: 2026-01-19
    """
  with_course([("a.md", marks)], spring, () => {
    expected = """
      Schedule:
        Wednesday, January 6   survey due  a.md:4
        Wednesday, January 20  essay due   a.md:1
        Wednesday, April 28    grades due  a.md:3

      Pile-ups: none

      Worth a look:
        a.md:5: Monday, March 8 is a closed day
        a.md:4: survey is due Wednesday, January 6, outside the term
        a.md:3: grades is due Wednesday, April 28, outside the term
        spring.txt:5: this closed date is far from the term
        spring.txt:4: this cancels no class
        a.md:2: Monday, January 11 is outside the term
        a.md:1: essay is due Wednesday, January 20, before it's assigned

      """
    expect run_command("in -c spring.txt") == CommandResult { stdout: expected }
  })
}
