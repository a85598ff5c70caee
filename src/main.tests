// These tests run the real main, and the real Python, on a simulated machine.
import glue
import server/scenarios { CommandResult, run_command }
import ./old_version { OldVersion }

const summer_off = """
  show,published,title
  Tides,2026-05-14,Coming soon
  Tides,2026-05-25,One
  Tides,2026-06-01,Two
  Tides,2026-06-08,Three
  Tides,2026-06-15,Four
  Tides,2026-06-22,Five
  Tides,2026-06-29T06:00:00-04:00,"Six, part 1"
  Tides,2026-06-29T22:00:00-04:00,"Six, part 2"
  Tides,2026-09-07,Seven
  Tides,2026-09-14,Eight
  Birds,2026-09-01,Pilot
  """

fn with_tool(scene: fn()) {
  scenarios.run(main, autostart: false, files: [("feeds.csv", summer_off)], scene)
}

test "a weekly show that took the summer off is monthly only to the old version" with scenarios {
  expected = """
    Show   Old label         Old next    New label          New next
    Birds  Too few releases  -           Too few releases   -
    Tides  Monthly           2026-09-27  Weekly on Mondays  2026-09-14

    """

  with_tool(() => {
    expect run_command("labels feeds.csv --on 2026-09-07") == CommandResult { stdout: expected }
    expect run_command("labels --on 2026-09-07", input: summer_off).stdout == expected
    expect run_command("labels - --on 2026-09-07", input: summer_off).stdout == expected
  })
}

test "a trailer isn't evidence, and a show isn't listed before it posts" with scenarios {
  expected = """
    Show   Old label         Old next  New label         New next
    Tides  Too few releases  -         Too few releases  -

    """

  with_tool(() => {
    expect run_command("labels feeds.csv --on 2026-06-01").stdout == expected
  })
}

test "both versions are scored on the same release days" with scenarios {
  expected = """
    Show       Asked  Old right  Old wrong  New right  New wrong  Both  Old off  New off
    Birds          0          0          0          0          0     0        -        -
    Tides          7          3          2          1          1     2     38.0     31.5
    All shows      7          3          2          1          1     2     38.0     31.5

    Asked: release days that had a later one to predict. Right: named the very day.
    Both: times that both versions named a day. Off: the average miss on those, in days.

    """

  with_tool(() => {
    expect run_command("score feeds.csv --on 2026-09-14") == CommandResult { stdout: expected }
  })
}

test "a show's name can't control the terminal" with scenarios {
  with_tool(() => {
    printed =
      run_command("labels --on 2026-01-05", input: "show,published,title\n\x1b[2J,2026-01-05,A")
    expect printed.stdout.contains("\u{fffd}[2J")
  })
}

fn refusal(exit_code: u8, message: Str) -> CommandResult {
  CommandResult { exit_code, stderr: "next-episode: {message}\n" }
}

test "bad input is refused" with scenarios {
  with_tool(() => {
    expect run_command("labels x") == refusal(2, `"x": no such file or folder`)
    expect run_command("labels feeds.csv --on 2026-02-30").exit_code == 2
    expect run_command("labels", input: "show,title\n")
      == refusal(1, "line 1: no column is named published")
    expect run_command("labels", input: "show,published,title\nA,2026-01-05\n")
      == refusal(1, "a row has a different number of cells than the header, on line 2")
  })
}

test "a failure in Python is reported" with scenarios {
  OldVersion.schedule.answer_next(glue.LibraryError { message: "broken" })
  with_tool(() => {
    expect run_command("labels feeds.csv --on 2026-09-07")
      == refusal(3, "the Python module failed: broken")
  })
}
