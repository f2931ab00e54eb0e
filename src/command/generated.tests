// Generated courses, whose reports and copies are compared with the slow model's.
import server/scenarios { read_file, run_command }
import ../draw
import ../main { Handouts, section, with_course }
import ../model_plan
import ../model_report

test "a generated course gets the model's report and handouts" (seed: u64) with scenarios {
  (now, was) = draw.mended_terms(seed)
  (size, width) = (2 + Int(seed % 2), 1 + Int(seed % 7))
  (handouts, spring, fall) = (now.handouts(), now.semester.text(), was.semester.text())
  with_course([("a/x.md", [handouts[0]]), ("b/x.md", [handouts[1]])], spring, fall, () => {
    result =
      run_command("in -c spring.txt -p fall.txt -o out --pile-up {size} --pile-up-days {width}")
    expect result.exit_code == 0

    report = result.stdout
    set_lines = section("\n{report}", "Schedule").filter(line => line.contains("set by"))
    expect set_lines.map(line => (line.cut_text(" due ").1 else "").words().list().join(" "))
      == model_report.set_notes(now)
    expect section(report, "Pile-ups").map(line => "{line.cut_text(": ").1 else ""}")
      == model_report.piles(now, size, width)
    expect section(report, "Changes of order") == model_report.order_changes(now, was)
    expect section(report, "Less working time") == model_report.less_time(now, was)
    expect section(report, "Not compared, as the previous calendar lacks a date")
      == model_report.not_compared(now, was)

    // The model leaves out deadlines outside the calendar, which come second.
    looks = section(report, "Worth a look")
    unmodeled = looks.filter(line => line.ends_with(", outside the term"))
    expect looks
      == model_report.closed_days(now, "b/x.md")
        + unmodeled
        + model_report.calendar_slips(now.semester, "spring.txt")
        + model_report.mark_slips(now, "b/x.md")
    expect read_file("out/a/x.md") == now.filled() and read_file("out/b/x.md") == now.filled()
    expect read_file("in/a/x.md") == handouts[0] and read_file("in/b/x.md") == handouts[1]
  })
}

test "a generated plan is laid out and compared as the model's is" (seed: u64) with scenarios {
  (now, was) = draw.planned_terms(seed)
  handouts: Handouts = [("plan.md", [model_plan.handout(now)]), ("work.md", [now.handouts()[1]])]
  with_course(handouts, now.semester.text(), was.semester.text(), () => {
    result = run_command("in -c spring.txt -p fall.txt -o out")
    if not model_plan.fits(now) {
      expect result.exit_code == 1 and read_file("out/plan.md") is none
      return
    }

    report = result.stdout
    expect read_file("out/plan.md") == model_plan.laid_out(now)
    expect read_file("out/work.md") == now.filled()
    expect section(report, "Dropped lessons") == model_plan.dropped(now)
    expect section(report, "Spare meetings") == model_plan.spare_meetings(now)
    expect section(report, "Changes of order") == model_report.order_changes(now, was)
    expect section(report, "Less working time") == model_report.less_time(now, was)
    expect section(report, "Not compared, as the previous calendar lacks a date")
      == model_report.not_compared(now, was)
  })
}
