// What keeps a run from writing over the instructor's own files.
import server/scenarios {
  CommandResult, check_concurrent, main_host, read_file, read_file_bytes, run_command, write_file,
}
import ../helpers { spring_text }
import ../main { Handouts, all_files, has_folder, plain_spring, project, proposal, with_course }

test "refuses to write over its inputs" with scenarios {
  with_course(project, spring_text, () => {
    write_file("term/calendar", spring_text)
    command = each(
      "in -c spring.txt -o ./in",
      "in -c spring.txt -o in/out",
      "in -c spring.txt -o .",
      "in -c term/calendar -o term",
      "in -c spring.txt -p term/calendar -o term",
    )
    expect run_command(command) == CommandResult {
      exit_code: 2,
      stderr: "syllabus: --out can't hold an input, or be inside one\n",
    }

    expect read_file("in/project/proposal.md") == proposal
  })
}

test "an --out inside the handouts' folder isn't made" with scenarios {
  with_course([("a.md", [`{{deadline essay = meeting 5}}`])], () => {
    expect run_command("in -c spring.txt -o in/dated") == CommandResult {
      exit_code: 2,
      stderr: "syllabus: --out can't hold an input, or be inside one\n",
    }

    expect all_files() == ["in/a.md", "spring.txt"] and not has_folder("in/dated")
  })
}

// What a run says when it refuses to replace these files.
fn refusal(paths: [Text]) -> CommandResult {
  lines = paths.map(
    path => "syllabus: {path} may be an original, as it holds " + `{{ and its copy doesn't` + "\n"
  )
  advice = "syllabus: nothing was written. Are the two folders swapped? "
    + "If those are only old copies, remove them\n"
  CommandResult { exit_code: 2, stderr: lines.join("") + advice }
}

const marked_essay = `Due {{deadline essay = meeting 5}}.`

const essay_and_rules: Handouts = [("essay.md", [marked_essay]), ("rules.md", ["Be kind.\n"])]

// The copies from an earlier run, and a file that was added since.
fn write_earlier_copies() {
  write_file("out/essay.md", "Due Monday, January 25.\n")
  write_file("out/rules.md", "Be kind.\n")
  write_file("out/added.md", "New.\n")
}

test "swapping the two folders is refused, and the marks are still there" with scenarios {
  with_course(essay_and_rules, () => {
    write_earlier_copies()
    expect run_command("out -c spring.txt -o in") == refusal(["in/essay.md"])
    expect read_file("in/essay.md") == marked_essay and read_file("in/added.md") is none

    expected = """
      Schedule:
        Monday, January 25  essay due  essay.md:1

      Pile-ups: none

      Wrote 2 files to fresh

      """
    expect run_command("in -c spring.txt -o fresh") == CommandResult { stdout: expected }
  })
}

test "a mistake in a mark or either calendar is told before swapped folders" with scenarios {
  (name, text, message) = each(
    ("out/added.md", `{{meeting 99}}`, "added.md:1: this calendar has no such date\n"),
    ("spring.txt", "meets: often", "spring.txt:1: \"often\" isn't a weekday\n"),
    ("fall.txt", "meets: often", "fall.txt:1: \"often\" isn't a weekday\n"),
  )
  with_course(essay_and_rules, fall: plain_spring, () => {
    write_earlier_copies()
    write_file(name, text)
    expect run_command("out -c spring.txt -p fall.txt -o in")
      == CommandResult { exit_code: 1, stderr: message }
  })
}

test "a copy that holds an escape's braces can be replaced by the next" with scenarios {
  with_course([("a.md", [`Fill in \{{name}} by {{deadline form = meeting 2}}.`])], () => {
    write_file("out/a.md", `Fill in {{name}} by Wednesday, September 2.`)
    expected = """
      Schedule:
        Wednesday, January 13  form due  a.md:1

      Pile-ups: none

      Wrote 1 file to out

      """
    expect run_command("in -c spring.txt -o out") == CommandResult { stdout: expected }
    expect read_file("out/a.md") == `Fill in {{name}} by Wednesday, January 13.`
  })
}

// What a file may hold. The last two aren't UTF-8 text.
table Contents | text: Str           | end: List<u8> | copy_has_braces: Bool | is_marked: Bool {
  empty        | ""                  | []            | false                 | false
  prose        | `{ {a} }}`          | []            | false                 | false
  marked       | `é {{meeting 1}}`   | []            | false                 | true
  escaped      | `\{{name}}`         | []            | true                  | true
  both         | `{{meeting 1}} \{{` | []            | true                  | true
  picture      | `{{meeting 1}}`     | [0]           | true                  | false
  latin1       | `{{meeting 1}}`     | [0xe9]        | true                  | false
}

fn Contents.bytes(self) -> List<u8> { concat([@text, @end]) }

fn whole_disk() -> (Map<Text, List<u8>>, List<Bool>) {
  main_host()
    .edit_disk(disk => (copy disk.files, ["out/b", "out/b/c"].map(name => disk.is_folder(name))))
}

test "whatever the two folders hold, marks are never lost, and no other run is refused" (
  drawn: [(Contents, Contents?); 4],
) with scenarios {
  names = ["a", "b/c/d.csv", "e/f", "g.tpl"]
  with_course([], () => {
    write_file("out/other.md", marked_essay)
    var at_risk = List<Text>()
    for at, (handout, in_out) in drawn {
      write_file("in/" + names[at], handout.bytes())
      there = in_out else continue
      write_file("out/" + names[at], there.bytes())
      if there.is_marked and not handout.copy_has_braces { at_risk.push("out/" + names[at]) }
    }

    at_start = whole_disk()
    result = run_command("in -c spring.txt -o out")
    if at_risk.is_empty() {
      expect result.exit_code == 0 and run_command("in -c spring.txt -o fresh").exit_code == 0
      for name in names {
        expect read_file_bytes("out/" + name) == read_file_bytes("fresh/" + name)
      }
    } else {
      expect result == refusal(at_risk) and whole_disk() == at_start
    }
  })
}

test "a run doesn't replace the braces that another is writing" with scenarios {
  with_course([("a.md", ["Be kind."])], () => {
    write_file("other/a.md", `\{{name}}`)
    check_concurrent("in -c spring.txt -o out", "other -c spring.txt -o out")
  })
}
