// Writing the copies, and what a failure or a second run leaves.
import server/scenarios {
  CommandResult, check_concurrent, main_host, read_file, read_file_bytes, run_command, write_file,
}
import ../helpers { spring_text }
import ../main { Handouts, all_files, project, proposal, with_course }

test "writes the dated handouts, copies the rest and leaves the originals" with scenarios {
  with_course(project, spring_text, () => {
    picture = concat([[0, 1], `{{proposal}}`])
    write_file("in/logo.png", picture)
    expect run_command("in -c spring.txt -o out").stdout.ends_with("\nWrote 3 files to out\n")
    expect read_file("out/project/proposal.md") == "Due Tuesday, January 19."
    expect read_file("out/syllabus.md") == "Monday, January 11, then Jan 19."
    expect read_file_bytes("out/logo.png") == picture
    expect read_file("in/project/proposal.md") == proposal
  })
}

test "one bad mark stops every file from being written" with scenarios {
  with_course(project, spring_text, () => {
    write_file("in/z.md", each(`{{a = a}}`, `{{meeting 99}}`, `{{`))
    expect run_command("in -c spring.txt -o out").exit_code == 1
    expect read_file("out/syllabus.md") is none
  })
}

test "names a file that an earlier run left, and keeps it" with scenarios {
  with_course(project, spring_text, () => {
    write_file("out/old.md", "May 1")
    expect run_command("in -c spring.txt -o out").stdout
      .ends_with("perhaps with old dates:\n  old.md\n")
    expect read_file("out/old.md") == "May 1"
  })
}

test "hidden files and backups aren't copied, and an old file is left as it was" with scenarios {
  essay = `{{deadline essay = meeting 5}}` + "\n"
  handouts: Handouts = [
    ("work/essay.md", [essay]),
    ("work/essay.md~", [essay]),
    (".draft.md", [essay]),
    ("rules.md", ["Be kind.\n"]),
  ]
  with_course(handouts, () => {
    write_file("out/old.md", "Due September 14.\n")
    expected = """
      Schedule:
        Monday, January 25  essay due  work/essay.md:1

      Pile-ups: none

      Wrote 2 files to out

      Also there, perhaps with old dates:
        old.md

      """
    expect run_command("in -c spring.txt -o out") == CommandResult { stdout: expected }
    expect all_files().filter(name => name.starts_with("out/"))
      == ["out/old.md", "out/rules.md", "out/work/essay.md"]
    expect read_file("out/work/essay.md") == "Monday, January 25\n"
    expect read_file("out/rules.md") == "Be kind.\n"
    expect read_file("out/old.md") == "Due September 14.\n"
  })
}

test "a disk that fills up leaves the earlier handouts" with scenarios {
  with_course(project, spring_text, () => {
    write_file("out/project/proposal.md", "earlier")
    write_file("in/z.md", "long ".repeat(10_000))
    main_host().edit_disk(disk => { disk.free_bytes = 20_000 })
    expect run_command("in -c spring.txt -o out").exit_code == 2
    expect read_file("out/project/proposal.md") == "earlier"
  })
}

test "whatever fails, each file is old or new, and running it again mends them" with scenarios {
  with_course(project, spring_text, () => {
    dated: List<(Text, Text)> = [
      ("out/project/proposal.md", "Due Tuesday, January 19."),
      ("out/syllabus.md", "Monday, January 11, then Jan 19."),
    ]
    for (name, _) in dated { write_file(name, "earlier") }
    result = simulate(() => run_command("in -c spring.txt -o out"))
    for (name, text) in dated {
      expect read_file(name) == text or (result.exit_code != 0 and read_file(name) == "earlier")
    }

    expect read_file("in/project/proposal.md") == proposal
    expect run_command("in -c spring.txt -o out").stdout.ends_with("\nWrote 2 files to out\n")
    for (name, text) in dated { expect read_file(name) == text }
  })
}

test "two runs at once don't mix their dates" with scenarios {
  with_course(project, spring_text, fall: "term: 2026-08-31 to 2026-12-11\nmeets: Tuesday", () => {
    check_concurrent("in -c spring.txt -o out", "in -c fall.txt -o out")
  })
}
