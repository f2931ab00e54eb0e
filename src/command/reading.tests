// Which files are read, and how their text reaches the copies.
import server/scenarios { CommandResult, read_file, read_file_bytes, run_command, write_file }
import ../helpers { escaped, spring_text }
import ../main { Handouts, project, proposal, section, with_course }

test "passes over hidden files and backups, and names files that aren't text" with scenarios {
  with_course(project, spring_text, () => {
    for name in [".swap", "project/.swap", "syllabus.md~"] { write_file("in/" + name, proposal) }
    write_file("in/latin1.csv", concat([`{{proposal}}`, [0xe9]]))
    result = run_command("in -c spring.txt")
    expect result.exit_code == 0
    expect result.stdout.ends_with("\nNot UTF-8 text, so not searched for marks:\n  latin1.csv\n")
  })
}

test "any prose reaches the written file exactly" (before: Text, after: Text) with scenarios {
  with_course(project, spring_text, () => {
    // A NUL would make it a picture.
    (start, end) = ("\u{feff}" + before.replace("\0", "\r\n"), after.replace("\0", "\r"))
    (some(head), some(tail)) = (escaped(start), escaped(end)) else return
    write_file("in/a/b/prose.md", head + ` {{proposal, iso}} ` + tail)
    expect run_command("in -c spring.txt -o out").exit_code == 0
    expect read_file("out/a/b/prose.md") == "{start} 2027-01-19 {end}"
  })
}

test "a mark can follow LaTeX's line break or its brace" with scenarios {
  lines: List<Text> = [
    `Due:\\{{deadline proposal = meeting 5}}`,
    `\{{{quiz = meeting 2}}\}`,
    `\\\{{not a mark}} and \{{nor this}}`,
    `\\{{{demo = meeting 7}}}`,
  ]
  with_course([("a.tex", lines)], () => {
    expected = """
      Schedule:
        Wednesday, January 13  quiz          a.tex:2
        Monday, January 25     proposal due  a.tex:1
        Monday, February 1     demo          a.tex:4

      Pile-ups: none

      Wrote 1 file to out

      """
    expect run_command("in -c spring.txt -o out") == CommandResult { stdout: expected }
    expect (read_file("out/a.tex") else "").lines() == [
      `Due:\\Monday, January 25`,
      `\{Wednesday, January 13\}`,
      `\\{{not a mark}} and {{nor this}}`,
      `\\{Monday, February 1}`,
    ]
  })
}

const quiz: Handouts = [("a.md", [`Quiz: {{deadline quiz = meeting 2}}`])]

// Little-endian, and only for ASCII.
fn utf16(text: Str) -> List<u8> { text.bytes.flat_map(byte => [byte, 0]) }

test "names each handout with marks that isn't UTF-8, and writes nothing" with scenarios {
  with_course(quiz, () => {
    write_file("in/Essay.TXT", utf16(`Due {{deadline essay = meeting 5}}` + "\n"))
    write_file("in/fr/cv.tex", concat(["R", [0xe9], `sum`, [0xe9], ` {{quiz}}`]))
    advice = "this file has marks, but isn't UTF-8 text. Save it as UTF-8"
    expect run_command("in -c spring.txt -o out")
      == CommandResult { exit_code: 1, stderr: "Essay.TXT:1: {advice}\nfr/cv.tex:1: {advice}\n" }
    expect read_file("out/a.md") is none
  })
}

test "copies and lists other files that aren't UTF-8" with scenarios {
  with_course(quiz, () => {
    write_file("in/data.txt", utf16(`{1, 2}` + "\n"))
    write_file("in/scan.pdf", concat(["%PDF", [0], `{{`, [0]]))
    expected = """
      Schedule:
        Wednesday, January 13  quiz due  a.md:1

      Pile-ups: none

      Not UTF-8 text, so not searched for marks:
        data.txt
        scan.pdf

      Wrote 3 files to out

      """
    expect run_command("in -c spring.txt -o out") == CommandResult { stdout: expected }
  })
}

table Ending | text: Str  | is_handout: Bool {
  txt        | ".txt"     | true
  md         | ".md"      | true
  tex        | ".tex"     | true
  htm        | ".htm"     | true
  html       | ".html"    | true
  capitals   | ".HTML"    | true
  mixed      | ".v2.Md"   | true
  word       | ".docx"    | false
  packed     | ".txt.gz"  | false
  in_folder  | ".md/logo" | false
  no_dot     | "txt"      | false
}

// How many zero bytes come with each letter: 1 in UTF-16, and 3 in UTF-32.
type Padding = Int where 0 <= it <= 3

test "in any encoding, a handout's mark is dated or the run is refused" (
  start: List<u8>,
  padding: Padding,
) with scenarios {
  ending = each(Ending.all)
  name = "b{ending.text}"
  prose = start.filter(byte => byte != '{')  // This stands for accents, or a byte-order mark.
  mark = ` {{quiz, iso}}`.bytes.flat_map(byte => List.filled(padding, u8(0)) + [byte])
  with_course(quiz, () => {
    write_file("in/" + name, prose + mark)
    result = run_command("in -c spring.txt -o out")
    written = read_file_bytes("out/" + name)
    if padding == 0 and not prose.has(0) and prose.utf8() is not none {
      expect result.exit_code == 0 and written == concat([prose, " 2027-01-13"])
    } else if ending.is_handout {
      expect result.exit_code == 1 and result.stderr.starts_with("{name}:")
      expect written is none and read_file("out/a.md") is none
    } else {
      expect result.exit_code == 0 and written == prose + mark
      expect section(result.stdout, "Not UTF-8 text, so not searched for marks") == [name]
    }
  })
}
