// These tests run the real main on a simulated machine.
import server/scenarios {
  CommandResult, check_concurrent, main_host, read_file, read_file_bytes, run_command, write_file,
}
import ./draw
import ./helpers { escaped, short_term, spring_text }
import ./model_plan
import ./model_report

const plain_spring = "term: 2027-01-11 to 2027-04-23\nmeets: Monday, Wednesday\n"
const plain_fall = "term: 2026-08-31 to 2026-12-11\nmeets: Monday, Wednesday\n"
const tuesday_fall = "term: 2026-08-31 to 2026-12-11\nmeets: Tuesday, Thursday\n"

// Six meetings, which is one more than `short_term` has.
const short_fall = "term: 2026-09-01 to 2026-09-17\nmeets: Tuesday, Thursday\n"

// The name and the lines of each.
type Handouts = List<(Text, List<Text>)>

// Runs the scene with the handouts in the folder `in`, and the calendars in spring.txt and
// fall.txt.
fn with_course(handouts: Handouts, spring: Str = plain_spring, fall: Str? = none, scene: fn()) {
  scenarios.run(main, autostart: false, () => {
    for (name, lines) in handouts { write_file("in/" + name, lines.join("\n")) }
    write_file("spring.txt", spring)
    if fall is some(text) { write_file("fall.txt", text) }
    scene()
  })
}

const proposal = `Due {{deadline proposal = Monday of week 2, later if closed}}.`

const project: Handouts = [
  ("project/proposal.md", [proposal]),
  ("syllabus.md", [`{{kickoff = first meeting}}, then {{proposal, short}}.`]),
]

test "prints the schedule" with scenarios {
  with_course(project, spring_text, () => {
    expected = """
      Schedule:
        Monday, January 11   kickoff       syllabus.md:1
        Tuesday, January 19  proposal due  project/proposal.md:1  moved from Monday, January 18

      Pile-ups: none

      """
    expect run_command("in -c spring.txt") == CommandResult { stdout: expected }
  })
}

test "passes over hidden files and backups, and names files that aren't text" with scenarios {
  with_course(project, spring_text, () => {
    for name in [".swap", "project/.swap", "syllabus.md~"] { write_file("in/" + name, proposal) }
    write_file("in/latin1.csv", concat([`{{proposal}}`, [0xe9]]))
    result = run_command("in -c spring.txt")
    expect result.exit_code == 0
    expect result.stdout.ends_with("\nNot UTF-8 text, so not searched for marks:\n  latin1.csv\n")
  })
}

test "a mistake in a mark or a calendar exits with 1, and a missing file with 2" with scenarios {
  with_course(project, spring_text, () => {
    write_file("in/loop.md", `{{a = a}}`)
    expect run_command("in -c spring.txt") == CommandResult {
      exit_code: 1,
      stderr: "loop.md:1: circular definition: a -> a\nloop.md:1: this depends on \"a\", which has no date\n",
    }

    write_file("bad", "meets: often")
    expect run_command("in -c bad")
      == CommandResult { exit_code: 1, stderr: "bad:1: \"often\" isn't a weekday\n" }
    expect run_command("in -c x")
      == CommandResult { exit_code: 2, stderr: "syllabus: \"x\": no such file or folder\n" }
  })
}

test "writes the dated handouts, copies the rest and leaves the originals" with scenarios {
  with_course(project, spring_text, () => {
    picture = concat([[0, 1], `{{proposal}}`])
    write_file("in/logo.png", picture)
    expect run_command("in -c spring.txt -o out").stdout.ends_with("\nWrote 3 files to out\n")
    expect read_file("out/project/proposal.md") == "Due Tuesday, January 19."
    expect read_file("out/syllabus.md") == "Monday, January 11, then Jan 19."
    expect read_file_bytes("out/logo.png") == picture
    expect read_file("in/project/proposal.md") == proposal
  })
}

test "one bad mark stops every file from being written" with scenarios {
  with_course(project, spring_text, () => {
    write_file("in/z.md", each(`{{a = a}}`, `{{meeting 99}}`, `{{`))
    expect run_command("in -c spring.txt -o out").exit_code == 1
    expect read_file("out/syllabus.md") is none
  })
}

test "refuses to write over its inputs" with scenarios {
  with_course(project, spring_text, () => {
    write_file("term/calendar", spring_text)
    command = each(
      "in -c spring.txt -o ./in",
      "in -c spring.txt -o in/out",
      "in -c spring.txt -o .",
      "in -c term/calendar -o term",
      "in -c spring.txt -p term/calendar -o term",
    )
    expect run_command(command) == CommandResult {
      exit_code: 2,
      stderr: "syllabus: --out can't hold an input, or be inside one\n",
    }

    expect read_file("in/project/proposal.md") == proposal
  })
}

test "names a file that an earlier run left, and keeps it" with scenarios {
  with_course(project, spring_text, () => {
    write_file("out/old.md", "May 1")
    expect run_command("in -c spring.txt -o out").stdout
      .ends_with("perhaps with old dates:\n  old.md\n")
    expect read_file("out/old.md") == "May 1"
  })
}

test "a disk that fills up leaves the earlier handouts" with scenarios {
  with_course(project, spring_text, () => {
    write_file("out/project/proposal.md", "earlier")
    write_file("in/z.md", "long ".repeat(10_000))
    main_host().edit_disk(disk => { disk.free_bytes = 20_000 })
    expect run_command("in -c spring.txt -o out").exit_code == 2
    expect read_file("out/project/proposal.md") == "earlier"
  })
}

test "whatever fails, each file is old or new, and running it again mends them" with scenarios {
  with_course(project, spring_text, () => {
    dated: List<(Text, Text)> = [
      ("out/project/proposal.md", "Due Tuesday, January 19."),
      ("out/syllabus.md", "Monday, January 11, then Jan 19."),
    ]
    for (name, _) in dated { write_file(name, "earlier") }
    result = simulate(() => run_command("in -c spring.txt -o out"))
    for (name, text) in dated {
      expect read_file(name) == text or (result.exit_code != 0 and read_file(name) == "earlier")
    }

    expect read_file("in/project/proposal.md") == proposal
    expect run_command("in -c spring.txt -o out").stdout.ends_with("\nWrote 2 files to out\n")
    for (name, text) in dated { expect read_file(name) == text }
  })
}

test "any prose reaches the written file exactly" (before: Text, after: Text) with scenarios {
  with_course(project, spring_text, () => {
    // A NUL would make it a picture.
    (start, end) = ("\u{feff}" + before.replace("\0", "\r\n"), after.replace("\0", "\r"))
    (some(head), some(tail)) = (escaped(start), escaped(end)) else return
    write_file("in/a/b/prose.md", head + ` {{proposal, iso}} ` + tail)
    expect run_command("in -c spring.txt -o out").exit_code == 0
    expect read_file("out/a/b/prose.md") == "{start} 2027-01-19 {end}"
  })
}

test "two runs at once don't mix their dates" with scenarios {
  with_course(project, spring_text, fall: "term: 2026-08-31 to 2026-12-11\nmeets: Tuesday", () => {
    check_concurrent("in -c spring.txt -o out", "in -c fall.txt -o out")
  })
}

test "the command line says what a pile-up is" with scenarios {
  with_course(project, spring_text, () => {
    write_file("in/quiz.md", `{{deadline quiz = 3 days after proposal}}`)
    expect run_command("in -c spring.txt").stdout.ends_with("Pile-ups: none\n")
    expect run_command("in -c spring.txt --pile-up-days 4").stdout
      .ends_with("Pile-ups:\n  January 19–22: proposal (Jan 19), quiz (Jan 22)\n")
    expect run_command("in -c spring.txt --pile-up 1").exit_code == 2
  })
}

test "compares with the previous term" with scenarios {
  with_course(project, spring_text, plain_fall, () => {
    write_file(
      "in/quiz.md",
      `{{deadline quiz = Tuesday of week 2}} {{deadline exam = end of finals}}`,
    )
    expected = """
      Changes of order:
        proposal (Jan 19) is now on the same day as quiz (Jan 19), and was before it

      Less working time:
        quiz: 0 working days after proposal (Jan 19), down from 1

      Not compared, as the previous calendar lacks a date:
        exam

      """
    expect run_command("in -c spring.txt -p fall.txt").stdout.ends_with(expected)
  })
}

const spring_with_break = plain_spring + "closed spring break: 2027-03-08 to 2027-03-12\n"

// Only spring has the break that the draft is due after.
fn draft_on(weekday: Str) -> Handouts {
  marks: List<Text> = [
    `Outline: {{deadline outline = Friday of week 2}}`,
    `Draft: {{deadline draft = the ` + weekday + ` after the spring break}}`,
    `Essay: {{deadline essay = Friday of week 9}}`,
  ]
  [("a.md", marks)]
}

test "tells of time lost to a deadline that the previous calendar can't date" with scenarios {
  with_course(draft_on("Monday"), spring_with_break, tuesday_fall, () => {
    expected = """
      Schedule:
        Friday, January 22  outline due  a.md:1
        Monday, March 15    draft due    a.md:2
        Friday, March 19    essay due    a.md:3

      Pile-ups: none

      Changes of order: none

      Less working time:
        essay: 4 working days after draft (Mar 15), down from 35

      Not compared, as the previous calendar lacks a date:
        draft

      """
    expect run_command("in -c spring.txt -p fall.txt") == CommandResult { stdout: expected }
  })
}

test "a deadline with no old date takes no time from one on its own day" with scenarios {
  with_course(draft_on("Friday"), spring_with_break, tuesday_fall, () => {
    expected = """
      Schedule:
        Friday, January 22  outline due  a.md:1
        Friday, March 19    draft due    a.md:2
        Friday, March 19    essay due    a.md:3

      Pile-ups:
        Friday, March 19: draft (Mar 19), essay (Mar 19)

      Changes of order: none

      Less working time: none

      Not compared, as the previous calendar lacks a date:
        draft

      """
    expect run_command("in -c spring.txt -p fall.txt") == CommandResult { stdout: expected }
  })
}

test "a deadline with no old date can't start work before the term does" with scenarios {
  marks: List<Text> = [
    `Essay: {{deadline essay = Friday of week 2}}`,
    `{{deadline survey = orientation}}`,
  ]
  spring = plain_spring + "closed: 2027-01-18\nperiod orientation: 2027-01-04"
  with_course([("a.md", marks)], spring, tuesday_fall, () => {
    expected = """
      Schedule:
        Monday, January 4   survey due  a.md:2
        Friday, January 22  essay due   a.md:1

      Pile-ups: none

      Changes of order: none

      Less working time:
        essay: 8 working days after Jan 11, down from 9

      Not compared, as the previous calendar lacks a date:
        survey

      """
    expect run_command("in -c spring.txt -p fall.txt") == CommandResult { stdout: expected }
  })
}

const quiz: Handouts = [("a.md", [`Quiz: {{deadline quiz = meeting 2}}`])]

// Little-endian, and only for ASCII.
fn utf16(text: Str) -> List<u8> { text.bytes.flat_map(byte => [byte, 0]) }

test "names each handout with marks that isn't UTF-8, and writes nothing" with scenarios {
  with_course(quiz, () => {
    write_file("in/Essay.TXT", utf16(`Due {{deadline essay = meeting 5}}` + "\n"))
    write_file("in/fr/cv.tex", concat(["R", [0xe9], `sum`, [0xe9], ` {{quiz}}`]))
    advice = "this file has marks, but isn't UTF-8 text. Save it as UTF-8"
    expect run_command("in -c spring.txt -o out")
      == CommandResult { exit_code: 1, stderr: "Essay.TXT:1: {advice}\nfr/cv.tex:1: {advice}\n" }
    expect read_file("out/a.md") is none
  })
}

test "copies and lists other files that aren't UTF-8" with scenarios {
  with_course(quiz, () => {
    write_file("in/data.txt", utf16(`{1, 2}` + "\n"))
    write_file("in/scan.pdf", concat(["%PDF", [0], `{{`, [0]]))
    expected = """
      Schedule:
        Wednesday, January 13  quiz due  a.md:1

      Pile-ups: none

      Not UTF-8 text, so not searched for marks:
        data.txt
        scan.pdf

      Wrote 3 files to out

      """
    expect run_command("in -c spring.txt -o out") == CommandResult { stdout: expected }
  })
}

table Ending | text: Str  | is_handout: Bool {
  txt        | ".txt"     | true
  md         | ".md"      | true
  tex        | ".tex"     | true
  htm        | ".htm"     | true
  html       | ".html"    | true
  capitals   | ".HTML"    | true
  mixed      | ".v2.Md"   | true
  word       | ".docx"    | false
  packed     | ".txt.gz"  | false
  in_folder  | ".md/logo" | false
  no_dot     | "txt"      | false
}

// How many zero bytes come with each letter: 1 in UTF-16, and 3 in UTF-32.
type Padding = Int where 0 <= it <= 3

test "in any encoding, a handout's mark is dated or the run is refused" (
  start: List<u8>,
  padding: Padding,
) with scenarios {
  ending = each(Ending.all)
  name = "b{ending.text}"
  prose = start.filter(byte => byte != '{')  // This stands for accents, or a byte-order mark.
  mark = ` {{quiz, iso}}`.bytes.flat_map(byte => List.filled(padding, u8(0)) + [byte])
  with_course(quiz, () => {
    write_file("in/" + name, prose + mark)
    result = run_command("in -c spring.txt -o out")
    written = read_file_bytes("out/" + name)
    if padding == 0 and not prose.has(0) and prose.utf8() is not none {
      expect result.exit_code == 0 and written == concat([prose, " 2027-01-13"])
    } else if ending.is_handout {
      expect result.exit_code == 1 and result.stderr.starts_with("{name}:")
      expect written is none and read_file("out/a.md") is none
    } else {
      expect result.exit_code == 0 and written == prose + mark
      expect section(result.stdout, "Not UTF-8 text, so not searched for marks") == [name]
    }
  })
}

test "a mark can follow LaTeX's line break or its brace" with scenarios {
  lines: List<Text> = [
    `Due:\\{{deadline proposal = meeting 5}}`,
    `\{{{quiz = meeting 2}}\}`,
    `\\\{{not a mark}} and \{{nor this}}`,
    `\\{{{demo = meeting 7}}}`,
  ]
  with_course([("a.tex", lines)], () => {
    expected = """
      Schedule:
        Wednesday, January 13  quiz          a.tex:2
        Monday, January 25     proposal due  a.tex:1
        Monday, February 1     demo          a.tex:4

      Pile-ups: none

      Wrote 1 file to out

      """
    expect run_command("in -c spring.txt -o out") == CommandResult { stdout: expected }
    expect (read_file("out/a.tex") else "").lines() == [
      `Due:\\Monday, January 25`,
      `\{Wednesday, January 13\}`,
      `\\{{not a mark}} and {{nor this}}`,
      `\\{Monday, February 1}`,
    ]
  })
}

test "points out days off that change nothing in the term" with scenarios {
  days_off = """
    closed: 2026-01-18 "Martin Luther King Day"
    closed: 2026-11-11 to 2026-11-12
    closed: 2027-02-03
    no class: 2027-03-23
    no class: 2027-02-03
    closed summer break: 2027-06-23 to 2027-06-30
    no class: 2027-04-26
    """
  with_course([("a.md", [`Quiz: {{deadline quiz = meeting 3}}`])], plain_spring + days_off, () => {
    expected = """
      Schedule:
        Monday, January 18  quiz due  a.md:1

      Pile-ups: none

      Worth a look:
        spring.txt:3: this closed date is far from the term
        spring.txt:8: this closed date is far from the term
        spring.txt:6: this cancels no class
        spring.txt:9: this cancels no class

      """
    expect run_command("in -c spring.txt") == CommandResult { stdout: expected }
  })
}

test "points out periods and closed dates that keep last year's year" with scenarios {
  lines = """
    period finals: 2026-04-28 to 2026-05-04
    closed midterm break: 2026-03-08 to 2027-03-12
    closed: 2026-01-19
    period advising: 2026-11-12
    period signup: 2026-11-11
    period catalog: 2024-01-01 to 2026-01-01
    """
  with_course([("a.md", [`{{review = meeting 5}}`])], plain_spring + lines, () => {
    expected = """
      Schedule:
        Monday, March 29  review  a.md:1

      Pile-ups: none

      Worth a look:
        spring.txt:3: this period is far from the term
        spring.txt:4: this range is longer than a year
        spring.txt:5: this closed date is far from the term
        spring.txt:7: this period is far from the term
        spring.txt:8: this period is far from the term

      """
    expect run_command("in -c spring.txt") == CommandResult { stdout: expected }
  })
}

test "points out a term or a period of more than 366 days" with scenarios {
  calendar = """
    term: 2026-01-11 to 2027-04-23
    meets: Monday, Wednesday
    period lease: 2026-06-01 to 2027-06-01
    period grant: 2026-06-01 to 2027-06-02
    """
  with_course([("a.md", [`{{review = meeting 5}}`])], calendar, () => {
    expected = """
      Schedule:
        Monday, January 26  review  a.md:1

      Pile-ups: none

      Worth a look:
        spring.txt:1: this range is longer than a year
        spring.txt:4: this range is longer than a year

      """
    expect run_command("in -c spring.txt") == CommandResult { stdout: expected }
  })
}

test "points out a holiday at the start or the end of a range that isn't all closed"
    with scenarios {
  days_off = """
    closed: 2027-01-18
    closed break: 2027-03-08 to 2027-03-12
    period finals: 2027-04-26 to 2027-04-30
    closed: 2027-04-30
    """
  lines: List<Text> = [
    `{{the first day of week 2}}`,
    `{{the start of week 2}}`,
    `{{Monday of week 2}}`,
    `{{the end of week 2}}`,
    `{{the start of week 2, stay if closed}}`,
    `{{start of the break}}`,
    `{{end of finals}}`,
    `{{the second day of week 2}}`,
  ]
  with_course([("a.md", lines)], plain_spring + days_off, () => {
    expected = """
      Schedule: none

      Pile-ups: none

      Worth a look:
        a.md:1: Monday, January 18 is a closed day
        a.md:2: Monday, January 18 is a closed day
        a.md:3: Monday, January 18 is a closed day
        a.md:7: Friday, April 30 is a closed day

      """
    expect run_command("in -c spring.txt") == CommandResult { stdout: expected }
  })
}

test "points out a weekday outside the term, and work that's due too soon" with scenarios {
  lines: List<Text> = [
    `Read chapter 1 by {{Monday of week 1}}.`,
    `The party is on {{party = Friday of the last week}}.`,
    `Essay: {{deadline essay = meeting 3, assigned meeting 4}}`,
    `Quiz: {{deadline quiz = Wednesday of week 5, assigned week 5}}`,
    `Come on {{party}}. Grades follow by {{2 weeks after the end of term}}.`,
  ]
  spring = "term: 2027-01-13 to 2027-04-21\nmeets: Monday, Wednesday\n"
  with_course([("a.md", lines)], spring, () => {
    expected = """
      Schedule:
        Wednesday, January 20   essay due  a.md:3
        Wednesday, February 10  quiz due   a.md:4
        Friday, April 23        party      a.md:2

      Pile-ups: none

      Worth a look:
        a.md:1: Monday, January 11 is outside the term
        a.md:2: Friday, April 23 is outside the term
        a.md:3: essay is due Wednesday, January 20, before it's assigned

      """
    expect run_command("in -c spring.txt") == CommandResult { stdout: expected }
  })
}

test "lays out the plan, with its holidays and what's due" with scenarios {
  rows: List<Text> = [
    `#|Date|Topic|Due`,
    `{{lesson: demos = the last meeting}}{{this number}}|{{this day, short}}|Demos|{{this due}}`,
    `{{lesson: sketching}}{{this number}}|{{this day, short}}|Sketching|{{this due}}`,
    `{{lesson: interviews}}{{this number}}|{{this day, short}}|Interviews|{{this due}}`,
    `{{lesson: guest = meeting 2}}{{this number}}|{{this day, short}}|Guest|{{this due}}`,
    `{{spare row}}{{this number}}|{{this day, short}}|Studio|{{this due}}`,
    `{{off row}}{{this number}}|{{this day, short}}|{{this title}}|{{this due}}`,
    `{{end plan}}Bring a pencil.`,
    "",
  ]
  work: List<Text> = [
    `Quiz: {{deadline quiz = the Friday after the interviews}}`,
    `Report: {{deadline UX Report = a week after sketching, later if closed}}`,
    `Notes: {{deadline notes = interviews}}`,
    `Survey: {{deadline survey = 3 days before sketching}}`,
  ]
  with_course([("plan.md", rows), ("work.md", work)], short_term, () => {
    expected = """
      Schedule:
        Friday, January 8      survey due     work.md:4
        Monday, January 11     sketching      plan.md:3
        Wednesday, January 13  guest          plan.md:5
        Tuesday, January 19    ux report due  work.md:2  moved from Monday, January 18
        Wednesday, January 20  interviews     plan.md:4
        Wednesday, January 20  notes due      work.md:3
        Friday, January 22     quiz due       work.md:1
        Wednesday, January 27  demos          plan.md:2

      Spare meetings:
        Monday, January 25

      Pile-ups:
        January 19–22: ux report (Jan 19), notes (Jan 20), quiz (Jan 22)

      Worth a look:
        work.md:4: survey is due Friday, January 8, outside the term

      Wrote 2 files to out

      """
    expect run_command("in -c spring.txt -o out") == CommandResult { stdout: expected }
    expect read_file("out/plan.md") == """
      #|Date|Topic|Due
      1|Jan 11|Sketching|survey (Jan 8)
      2|Jan 13|Guest|
      |Jan 18|MLK Day|UX Report (Jan 19)
      3|Jan 20|Interviews|notes (Jan 20), quiz (Jan 22)
      4|Jan 25|Studio|
      5|Jan 27|Demos|
      Bring a pencil.

      """
  })
}

test "a lesson that's held to a holiday is a mistake" with scenarios {
  rows: List<Text> = [
    `{{lesson: sketching}}{{this day}}: Sketching`,
    `{{lesson: guest = Monday of week 2}}{{this day}}: Guest`,
    `{{spare row}}{{this day}}: Studio`,
    `{{end plan}}`,
  ]
  with_course([("plan.md", rows)], short_term, () => {
    expect run_command("in -c spring.txt -o out") == CommandResult {
      exit_code: 1,
      stderr: "plan.md:2: \"guest\" is held to Monday, January 18, which isn't a meeting\n",
    }

    expect read_file("out/plan.md") is none
  })
}

test "a held lesson can't depend on a flowing one, even through a deadline" with scenarios {
  rows: List<Text> = [
    `{{lesson: sketching}}{{this day}}: Sketching`,
    `{{lesson: critique = the meeting after the draft}}{{this day}}: Critique`,
    `{{spare row}}{{this day}}: Studio`,
    `{{end plan}}`,
  ]
  work = `Draft: {{deadline draft = the Friday after sketching}}`
  with_course([("plan.md", rows), ("work.md", [work])], short_term, () => {
    stderr = """
      plan.md:1: circular definition: sketching -> critique -> draft -> sketching
      plan.md:2: the plan can't be laid out, as "critique" has no date
      plan.md:2: this depends on "draft", which has no date
      work.md:1: this depends on "sketching", which has no date

      """
    expect run_command("in -c spring.txt -o out") == CommandResult { exit_code: 1, stderr }
  })
}

const crowded_plan: List<Text> = [
  `{{lesson: sketching}}{{this day}}: Sketching`,
  `{{lesson: color, optional}}{{this day}}: Color`,
  `{{lesson: history, optional}}{{this day}}: History. Read by {{2 days before history}}`,
  `{{lesson: interviews}}{{this day}}: Interviews`,
  `{{lesson: ethics, optional}}{{this day}}: Ethics`,
  `{{lesson: testing}}{{this day}}: Testing`,
  `{{lesson: demos = the last meeting}}{{this day}}: Demos`,
  `{{end plan}}`,
]

test "drops the last optional lessons, and says which" with scenarios {
  with_course([("plan.md", crowded_plan)], short_term, () => {
    expected = """
      Schedule:
        Monday, January 11     sketching   plan.md:1
        Wednesday, January 13  color       plan.md:2
        Wednesday, January 20  interviews  plan.md:4
        Monday, January 25     testing     plan.md:6
        Wednesday, January 27  demos       plan.md:7

      Dropped lessons:
        history
        ethics

      Pile-ups: none

      Wrote 1 file to out

      """
    expect run_command("in -c spring.txt -o out") == CommandResult { stdout: expected }
    expect read_file("out/plan.md") == """
      Monday, January 11: Sketching
      Wednesday, January 13: Color
      Wednesday, January 20: Interviews
      Monday, January 25: Testing
      Wednesday, January 27: Demos

      """
  })
}

test "a deadline that needs a dropped lesson stops the run" with scenarios {
  work = `Essay: {{deadline essay = the Friday after ethics}}`
  with_course([("plan.md", crowded_plan), ("work.md", [work])], short_term, () => {
    expect run_command("in -c spring.txt -o out") == CommandResult {
      exit_code: 1,
      stderr: "work.md:1: this depends on \"ethics\", which this term drops\n",
    }
  })
}

test "says how many too few meetings there are, if dropping can't suffice" with scenarios {
  rows =
    crowded_plan.map(row => row.replace("color, optional", "color").replace("y, optional", "y"))
  with_course([("plan.md", rows)], short_term, () => {
    stderr = """
      plan.md:1: the term has 1 too few meetings for the plan's lessons
      plan.md:3: this depends on "history", which has no date

      """
    expect run_command("in -c spring.txt -o out") == CommandResult { exit_code: 1, stderr }
  })
}

test "compares with the lessons as the previous calendar places them" with scenarios {
  rows: List<Text> = [
    `{{lesson: sketching}}{{this day}}: Sketching`,
    `{{lesson: history, optional}}{{this day}}: History`,
    `{{lesson: interviews}}{{this day}}: Interviews`,
    `{{lesson: models}}{{this day}}: Models`,
    `{{lesson: testing}}{{this day}}: Testing`,
    `{{lesson: demos = the last meeting}}{{this day}}: Demos`,
    `{{end plan}}`,
  ]
  work: List<Text> = [
    `Brief: {{deadline brief = Friday of week 1}}`,
    `Notes: {{deadline notes = interviews}}`,
    `Prototype: {{deadline prototype = testing, assigned sketching}}`,
  ]
  with_course([("plan.md", rows), ("work.md", work)], short_term, short_fall, () => {
    expected = """
      Schedule:
        Monday, January 11     sketching      plan.md:1
        Wednesday, January 13  interviews     plan.md:3
        Wednesday, January 13  notes due      work.md:2
        Friday, January 15     brief due      work.md:1
        Wednesday, January 20  models         plan.md:4
        Monday, January 25     testing        plan.md:5
        Monday, January 25     prototype due  work.md:3
        Wednesday, January 27  demos          plan.md:6

      Dropped lessons:
        history

      Pile-ups:
        January 13–15: notes (Jan 13), brief (Jan 15)

      Changes of order:
        brief (Jan 15) is now after notes (Jan 13), and was before it

      Less working time:
        brief: 2 working days after notes (Jan 13), down from 3
        prototype: 9 working days after sketching (Jan 11), down from 10

      """
    expect run_command("in -c spring.txt -p fall.txt") == CommandResult { stdout: expected }
  })
}

const work_plan: List<Text> = [
  `Proposal: {{deadline proposal = the fifth meeting}}`,
  `Work plan: {{deadline work plan = a week after the proposal, later if closed}}`,
]

// Lines that are added to this start at line 5.
const two_holidays = plain_spring + "closed: 2027-01-18\nclosed: 2027-02-03\n"

test "a due line sets a deadline in every handout, and others follow it" with scenarios {
  handouts: Handouts = [
    ("a.md", work_plan),
    ("b.md", [`{{proposal, short}}, then {{work plan, short}}`]),
  ]
  with_course(handouts, two_holidays + "due proposal: 2027-01-29", () => {
    expected = """
      Schedule:
        Friday, January 29  proposal due   a.md:1  set by the calendar
        Friday, February 5  work plan due  a.md:2

      Pile-ups: none

      Wrote 2 files to out

      """
    expect run_command("in -c spring.txt -o out") == CommandResult { stdout: expected }
    expect read_file("out/a.md") == "Proposal: Friday, January 29\nWork plan: Friday, February 5"
    expect read_file("out/b.md") == "Jan 29, then Feb 5"
  })
}

test "a deadline that's set on a closed day follows its direction" with scenarios {
  with_course([("a.md", work_plan)], two_holidays + "due The Work Plan: 2027-02-06", () => {
    expected = """
      Schedule:
        Wednesday, January 27  proposal due   a.md:1
        Monday, February 8     work plan due  a.md:2  set by the calendar, moved from Saturday, February 6

      Pile-ups: none

      """
    expect run_command("in -c spring.txt") == CommandResult { stdout: expected }
  })
}

test "a deadline that's set on a closed day needs a direction" with scenarios {
  with_course([("a.md", work_plan)], two_holidays + "due proposal: 2027-01-30", () => {
    stderr = """
      a.md:1: this deadline lands on Saturday, January 30, which is closed. Add "earlier if closed", "later if closed" or "stay if closed"
      a.md:2: this depends on "proposal", which has no date

      """
    expect run_command("in -c spring.txt -o out") == CommandResult { exit_code: 1, stderr }
    expect read_file("out/a.md") is none
  })
}

test "a set deadline's phrase needn't give a date" with scenarios {
  marks: List<Text> = [
    `{{deadline prototype = the last teaching day before the midterm break}}`,
    `{{deadline report = meeting 23}}`,
    `{{deadline slides = 2 days after the report}}`,
  ]
  summer = """
    term: 2027-05-17 to 2027-06-25
    meets: Monday, Wednesday
    due prototype: 2027-06-04
    due report: 2027-06-23
    """
  with_course([("a.md", marks)], summer, () => {
    expected = """
      Schedule:
        Friday, June 4      prototype due  a.md:1  set by the calendar
        Wednesday, June 23  report due     a.md:2  set by the calendar
        Friday, June 25     slides due     a.md:3

      Pile-ups:
        June 23–25: report (Jun 23), slides (Jun 25)

      """
    expect run_command("in -c spring.txt") == CommandResult { stdout: expected }
  })
}

test "the new calendar's due line has to name a deadline" with scenarios {
  name = each("kickoff", "propsal")
  marks = work_plan + [`We start on {{kickoff = the first meeting}}`]
  with_course([("a.md", marks)], two_holidays + "due {name}: 2027-01-13", () => {
    stderr = "spring.txt:5: \"{name}\" isn't the name of a deadline\n"
    expect run_command("in -c spring.txt -o out") == CommandResult { exit_code: 1, stderr }
    expect read_file("out/a.md") is none
  })
}

test "a deadline can't be set twice" with scenarios {
  spring = two_holidays + "due proposal: 2027-01-29\ndue proposal: 2027-02-01"
  with_course([("a.md", work_plan)], spring, () => {
    stderr = "spring.txt:6: \"proposal\" already has dates, at spring.txt:5\n"
    expect run_command("in -c spring.txt") == CommandResult { exit_code: 1, stderr }
  })
}

test "what's worth a look is where a deadline is set, and not its phrase" with scenarios {
  marks: List<Text> = [
    `{{deadline quiz = Monday of week 2}}`,
    `{{deadline essay = meeting 9, assigned meeting 2}}`,
  ]
  spring = two_holidays + "due quiz: 2027-01-19\ndue essay: 2026-02-12"
  with_course([("a.md", marks)], spring, () => {
    expect section(run_command("in -c spring.txt").stdout, "Worth a look") == [
      "a.md:2: essay is due Thursday, February 12, outside the term",
      "a.md:2: essay is due Thursday, February 12, before it's assigned",
    ]
  })
}

test "each calendar's due lines set its own term's dates" with scenarios {
  fall = """
    term: 2026-08-31 to 2026-12-11
    meets: Tuesday, Thursday
    due work plan: 2026-09-24
    due old essay: 2026-10-01
    """
  marks = work_plan + [`Quiz: {{deadline quiz = Thursday of week 3}}`]
  with_course([("a.md", marks)], two_holidays + "due proposal: 2027-01-29", fall, () => {
    expected = """
      Schedule:
        Thursday, January 28  quiz due       a.md:3
        Friday, January 29    proposal due   a.md:1  set by the calendar
        Friday, February 5    work plan due  a.md:2

      Pile-ups:
        January 28–29: quiz (Jan 28), proposal (Jan 29)

      Changes of order:
        proposal (Jan 29) is now after quiz (Jan 28), and was before it

      Less working time:
        proposal: 1 working day after quiz (Jan 28), down from 11
        work plan: 4 working days after proposal (Jan 29), down from 7

      """
    expect run_command("in -c spring.txt -p fall.txt") == CommandResult { stdout: expected }
  })
}

test "a set deadline can follow a lesson that's dropped" with scenarios {
  rows: List<Text> = [
    `{{lesson: sketching}}{{this day, short}}|Sketching|{{this due}}`,
    `{{lesson: color}}{{this day, short}}|Color|{{this due}}`,
    `{{lesson: interviews}}{{this day, short}}|Interviews|{{this due}}`,
    `{{lesson: ethics, optional}}{{this day, short}}|Ethics|{{this due}}`,
    `{{lesson: testing}}{{this day, short}}|Testing|{{this due}}`,
    `{{lesson: demos = the last meeting}}{{this day, short}}|Demos|{{this due}}`,
    `{{end plan}}`,
  ]
  work: List<Text> = [
    `Brief: {{deadline brief = Friday of week 1}}`,
    `Essay: {{deadline essay = the Friday after ethics}}`,
  ]
  spring = "{short_term}\ndue essay: 2027-01-21"
  with_course([("plan.md", rows), ("work.md", work)], spring, short_fall, () => {
    expected = """
      Schedule:
        Monday, January 11     sketching   plan.md:1
        Wednesday, January 13  color       plan.md:2
        Friday, January 15     brief due   work.md:1
        Wednesday, January 20  interviews  plan.md:3
        Thursday, January 21   essay due   work.md:2  set by the calendar
        Monday, January 25     testing     plan.md:5
        Wednesday, January 27  demos       plan.md:6

      Dropped lessons:
        ethics

      Pile-ups: none

      Changes of order: none

      Less working time:
        essay: 3 working days after brief (Jan 15), down from 5

      Wrote 2 files to out

      """
    expect run_command("in -c spring.txt -p fall.txt -o out") == CommandResult { stdout: expected }
    expect read_file("out/plan.md") == """
      Jan 11|Sketching|
      Jan 13|Color|brief (Jan 15)
      Jan 20|Interviews|essay (Jan 21)
      Jan 25|Testing|
      Jan 27|Demos|

      """
  })
}

// In `plain_fall`, the critique is on September 30.
const draft_at_critique: List<Text> = [
  `{{deadline outline = Friday of week 2}}`,
  `{{critique = meeting 10}}`,
  `{{deadline draft = the critique}}`,
]

test "last term's extension hides no loss of working time" with scenarios {
  spring = "term: 2027-01-11 to 2027-04-23\nmeets: Monday, Wednesday, Friday\ndue draft: 2027-02-03"
  with_course([("a.md", draft_at_critique)], spring, plain_fall + "due draft: 2026-10-02", () => {
    expected = """
      Schedule:
        Friday, January 22     outline due  a.md:1
        Monday, February 1     critique     a.md:2
        Wednesday, February 3  draft due    a.md:3  set by the calendar

      Pile-ups: none

      Changes of order: none

      Less working time:
        draft: 8 working days after outline (Jan 22), down from 15

      """
    expect run_command("in -c spring.txt -p fall.txt") == CommandResult { stdout: expected }
  })
}

test "last term's extension doesn't start the work on the day that it's due" with scenarios {
  fall = plain_fall + "{each("period", "due")} draft: 2026-10-02"
  with_course([("a.md", draft_at_critique)], plain_spring, fall, () => {
    expected = """
      Schedule:
        Friday, January 22      outline due  a.md:1
        Wednesday, February 10  critique     a.md:2
        Wednesday, February 10  draft due    a.md:3

      Pile-ups: none

      Changes of order: none

      Less working time:
        draft: 13 working days after outline (Jan 22), down from 15

      """
    expect run_command("in -c spring.txt -p fall.txt") == CommandResult { stdout: expected }
  })
}

// What a run says when it refuses to replace these files.
fn refusal(paths: [Text]) -> CommandResult {
  lines = paths.map(
    path => "syllabus: {path} may be an original, as it holds " + `{{ and its copy doesn't` + "\n"
  )
  advice = "syllabus: nothing was written. Are the two folders swapped? "
    + "If those are only old copies, remove them\n"
  CommandResult { exit_code: 2, stderr: lines.join("") + advice }
}

const marked_essay = `Due {{deadline essay = meeting 5}}.`

const essay_and_rules: Handouts = [("essay.md", [marked_essay]), ("rules.md", ["Be kind.\n"])]

// The copies from an earlier run, and a file that was added since.
fn write_earlier_copies() {
  write_file("out/essay.md", "Due Monday, January 25.\n")
  write_file("out/rules.md", "Be kind.\n")
  write_file("out/added.md", "New.\n")
}

test "swapping the two folders is refused, and the marks are still there" with scenarios {
  with_course(essay_and_rules, () => {
    write_earlier_copies()
    expect run_command("out -c spring.txt -o in") == refusal(["in/essay.md"])
    expect read_file("in/essay.md") == marked_essay and read_file("in/added.md") is none

    expected = """
      Schedule:
        Monday, January 25  essay due  essay.md:1

      Pile-ups: none

      Wrote 2 files to fresh

      """
    expect run_command("in -c spring.txt -o fresh") == CommandResult { stdout: expected }
  })
}

test "a mistake in a mark or either calendar is told before swapped folders" with scenarios {
  (name, text, message) = each(
    ("out/added.md", `{{meeting 99}}`, "added.md:1: this calendar has no such date\n"),
    ("spring.txt", "meets: often", "spring.txt:1: \"often\" isn't a weekday\n"),
    ("fall.txt", "meets: often", "fall.txt:1: \"often\" isn't a weekday\n"),
  )
  with_course(essay_and_rules, fall: plain_spring, () => {
    write_earlier_copies()
    write_file(name, text)
    expect run_command("out -c spring.txt -p fall.txt -o in")
      == CommandResult { exit_code: 1, stderr: message }
  })
}

test "a copy that holds an escape's braces can be replaced by the next" with scenarios {
  with_course([("a.md", [`Fill in \{{name}} by {{deadline form = meeting 2}}.`])], () => {
    write_file("out/a.md", `Fill in {{name}} by Wednesday, September 2.`)
    expected = """
      Schedule:
        Wednesday, January 13  form due  a.md:1

      Pile-ups: none

      Wrote 1 file to out

      """
    expect run_command("in -c spring.txt -o out") == CommandResult { stdout: expected }
    expect read_file("out/a.md") == `Fill in {{name}} by Wednesday, January 13.`
  })
}

// What a file may hold. The last two aren't UTF-8 text.
table Contents | text: Str           | end: List<u8> | copy_has_braces: Bool | is_marked: Bool {
  empty        | ""                  | []            | false                 | false
  prose        | `{ {a} }}`          | []            | false                 | false
  marked       | `é {{meeting 1}}`   | []            | false                 | true
  escaped      | `\{{name}}`         | []            | true                  | true
  both         | `{{meeting 1}} \{{` | []            | true                  | true
  picture      | `{{meeting 1}}`     | [0]           | true                  | false
  latin1       | `{{meeting 1}}`     | [0xe9]        | true                  | false
}

fn Contents.bytes(self) -> List<u8> { concat([@text, @end]) }

fn whole_disk() -> (Map<Text, List<u8>>, List<Bool>) {
  main_host()
    .edit_disk(disk => (copy disk.files, ["out/b", "out/b/c"].map(name => disk.is_folder(name))))
}

test "whatever the two folders hold, marks are never lost, and no other run is refused" (
  drawn: [(Contents, Contents?); 4],
) with scenarios {
  names = ["a", "b/c/d.csv", "e/f", "g.tpl"]
  with_course([], () => {
    write_file("out/other.md", marked_essay)
    var at_risk = List<Text>()
    for at, (handout, in_out) in drawn {
      write_file("in/" + names[at], handout.bytes())
      there = in_out else continue
      write_file("out/" + names[at], there.bytes())
      if there.is_marked and not handout.copy_has_braces { at_risk.push("out/" + names[at]) }
    }

    at_start = whole_disk()
    result = run_command("in -c spring.txt -o out")
    if at_risk.is_empty() {
      expect result.exit_code == 0 and run_command("in -c spring.txt -o fresh").exit_code == 0
      for name in names {
        expect read_file_bytes("out/" + name) == read_file_bytes("fresh/" + name)
      }
    } else {
      expect result == refusal(at_risk) and whole_disk() == at_start
    }
  })
}

test "a run doesn't replace the braces that another is writing" with scenarios {
  with_course([("a.md", ["Be kind."])], () => {
    write_file("other/a.md", `\{{name}}`)
    check_concurrent("in -c spring.txt -o out", "other -c spring.txt -o out")
  })
}

// The lines under a heading of the report.
fn section(report: Str, title: Str) -> List<Text> {
  rest = report.cut_text("\n{title}:\n").1 else ""
  rest.cut_text("\n\n").0.lines().map(line => "{line.trim()}")
}

test "a generated course gets the model's report and handouts" (seed: u64) with scenarios {
  (now, was) = draw.mended_terms(seed)
  (size, width) = (2 + Int(seed % 2), 1 + Int(seed % 7))
  (handouts, spring, fall) = (now.handouts(), now.semester.text(), was.semester.text())
  with_course([("a/x.md", [handouts[0]]), ("b/x.md", [handouts[1]])], spring, fall, () => {
    result =
      run_command("in -c spring.txt -p fall.txt -o out --pile-up {size} --pile-up-days {width}")
    expect result.exit_code == 0

    report = result.stdout
    set_lines = section("\n{report}", "Schedule").filter(line => line.contains("set by"))
    expect set_lines.map(line => (line.cut_text(" due ").1 else "").words().list().join(" "))
      == model_report.set_notes(now)
    expect section(report, "Pile-ups").map(line => "{line.cut_text(": ").1 else ""}")
      == model_report.piles(now, size, width)
    expect section(report, "Changes of order") == model_report.order_changes(now, was)
    expect section(report, "Less working time") == model_report.less_time(now, was)
    expect section(report, "Not compared, as the previous calendar lacks a date")
      == model_report.not_compared(now, was)

    // The model leaves out deadlines outside the calendar, which come second.
    looks = section(report, "Worth a look")
    unmodeled = looks.filter(line => line.ends_with(", outside the term"))
    expect looks
      == model_report.closed_days(now, "b/x.md")
        + unmodeled
        + model_report.calendar_slips(now.semester, "spring.txt")
        + model_report.mark_slips(now, "b/x.md")
    expect read_file("out/a/x.md") == now.filled() and read_file("out/b/x.md") == now.filled()
    expect read_file("in/a/x.md") == handouts[0] and read_file("in/b/x.md") == handouts[1]
  })
}

test "a generated plan is laid out and compared as the model's is" (seed: u64) with scenarios {
  (now, was) = draw.planned_terms(seed)
  handouts: Handouts = [("plan.md", [model_plan.handout(now)]), ("work.md", [now.handouts()[1]])]
  with_course(handouts, now.semester.text(), was.semester.text(), () => {
    result = run_command("in -c spring.txt -p fall.txt -o out")
    if not model_plan.fits(now) {
      expect result.exit_code == 1 and read_file("out/plan.md") is none
      return
    }

    report = result.stdout
    expect read_file("out/plan.md") == model_plan.laid_out(now)
    expect read_file("out/work.md") == now.filled()
    expect section(report, "Dropped lessons") == model_plan.dropped(now)
    expect section(report, "Spare meetings") == model_plan.spare_meetings(now)
    expect section(report, "Changes of order") == model_report.order_changes(now, was)
    expect section(report, "Less working time") == model_report.less_time(now, was)
    expect section(report, "Not compared, as the previous calendar lacks a date")
      == model_report.not_compared(now, was)
  })
}
