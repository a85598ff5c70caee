// These tests run the real main, and the real Python, on a simulated machine. This file has the
// helpers, and the tests of the commands themselves. end_to_end/ has a file for each other subject.
import glue
import server/scenarios { CommandResult, run_command }
import ./calendar { day, series }
import ./old_version { OldVersion }

const summer_off = """
  show,published,title
  Tides,2026-05-14,Coming soon
  Tides,2026-05-25,One
  Tides,2026-06-01,Two
  Tides,2026-06-08,Three
  Tides,2026-06-15,Four
  Tides,2026-06-22,Five
  Tides,2026-06-29T06:00:00-04:00,"Six, part 1"
  Tides,2026-06-29T22:00:00-04:00,"Six, part 2"
  Tides,2026-09-07,Seven
  Tides,2026-09-14,Eight
  Birds,2026-09-01,Pilot
  """

pub fn with_tool(scene: fn()) {
  scenarios.run(main, autostart: false, files: [("feeds.csv", summer_off)], scene)
}

pub fn rows(name: Str, days: [Day], episode_type: Str = "", title: Str = "Episode") -> Text {
  days.map(release => "{name},{calendar.date(release)},{title},{episode_type}\n").join("")
}

// Gives the feeds to the command in each way that it takes them.
pub fn expect_report_of_csv(command: Str, input: Str, expected: Str) {
  report = CommandResult { stdout: expected }
  with_tool(() => {
    scenarios.write_file("given.csv", input)
    expect run_command("{command} given.csv") == report
    expect run_command("{command} -", input: input) == report
    expect run_command(command, input: input) == report
  })
}

pub fn expect_report_of_rows(command: Str, feed: [Text], expected: Str) {
  expect_report_of_csv(command, "show,published,title,type\n{feed.join("")}", expected)
}

pub fn expect_report(command: Str, shows: [(Str, List<Day>)], expected: Str) {
  expect_report_of_rows(command, shows.map(((name, days)) => rows(name, days)), expected)
}

pub fn refusal(exit_code: u8, message: Str) -> CommandResult {
  CommandResult { exit_code, stderr: "next-episode: {message}\n" }
}

pub const score_key = """
  Asked: release days that had a later one to predict. Right: named the very day.
  Both: times that both versions named a day. Off: the average miss on those, in days.
  """

test "a weekly show that took the summer off is monthly only to the old version" with scenarios {
  expect_report_of_csv("labels --on 2026-09-07", summer_off, """
    Show   Old label         Old next    New label          New next
    Birds  Too few releases  -           Too few releases   -
    Tides  Monthly           2026-09-27  Weekly on Mondays  2026-09-14

    """)
}

test "a trailer isn't evidence, and a show isn't listed before it posts" with scenarios {
  expect_report_of_csv("labels --on 2026-06-01", summer_off, """
    Show   Old label         Old next  New label         New next
    Tides  Too few releases  -         Too few releases  -

    """)
}

test "each show that has posted even a trailer is listed, in byte order" with scenarios {
  feed = [
    rows("Announced", [day("2026-02-01")], title: "Coming soon"),
    rows("Not Yet", series("2026-02-10", 3).reversed()),
    rows("Tides", series("2026-01-05", 8).reversed()),
    rows("birds", series("2026-01-05", 3).reversed()),
  ]

  expect_report_of_rows("labels --on 2026-02-09", feed, """
    Show       Old label         Old next    New label          New next
    Announced  Too few releases  -           Too few releases   -
    Tides      Weekly            2026-02-16  Weekly on Mondays  2026-02-16
    birds      Weekly            2026-01-26  Too few releases   -

    """)
}

test "without --on, an episode of today counts and one of tomorrow doesn't" with scenarios {
  // The simulated clock starts on 2027-03-01.
  input = "show,published,title\nToday,2027-03-01,One\nTomorrow,2027-03-02,One\n"
  with_tool(() => {
    printed = run_command(each("labels", "score"), input: input).stdout
    expect printed.contains("Today") and not printed.contains("Tomorrow")
  })
}

test "both versions are scored on the same release days" with scenarios {
  expect_report_of_csv("score --on 2026-09-14", summer_off, """
    Show       Asked  Old right  Old wrong  New right  New wrong  Both  Old off  New off
    Birds          0          0          0          0          0     0        -        -
    Tides          7          3          2          1          1     2     38.0     31.5
    All shows      7          3          2          1          1     2     38.0     31.5

    {score_key}

    """)
}

test "feeds with no episodes still have a total" with scenarios {
  expect_report_of_rows("score --on 2026-02-09", [], """
    Show       Asked  Old right  Old wrong  New right  New wrong  Both  Old off  New off
    All shows      0          0          0          0          0     0        -        -

    {score_key}

    """)
}

test "the samples give the two reports in README.md" with scenarios {
  labels = """
    Show            Old label     Old next    New label                                     New next
    All at Once     Occasional    2027-03-01  Too few releases                              -
    Book Club       Monthly       2026-10-07  Monthly on the first Sunday                   2026-10-04
    Brand New       Weekly        2026-09-17  Too few releases                              -
    Cold Cases      Weekly        2026-07-01  Weekly on Wednesdays, between seasons         2026-11-04
    Every Ten Days  Weekly        2026-09-23  About every 10 days                           2026-09-23
    Kitchen Table   Twice a week  2026-09-19  Tuesdays and Fridays                          2026-09-18
    Long Walks      Fortnightly   2026-09-24  Every other Thursday                          2026-09-24
    Morning Brief   Daily         2026-09-16  Every weekday                                 2026-09-16
    Moving Day      Weekly        2026-09-18  Weekly on Fridays                             2026-09-18
    Pay Day         Monthly       2026-10-16  Monthly on the 15th                           2026-10-15
    Signed Off      Weekly        2025-01-04  Inactive                                      -
    Summer Tides    Monthly       2026-10-05  Weekly on Mondays, in season                  2026-09-21
    Whenever        Weekly        2026-08-29  No steady schedule                            -
    Wild Places     Monthly       2026-09-30  Every 3 weeks on Wednesdays                   2026-09-30
    Works Council   Fortnightly   2026-09-29  Twice a month on the first and third Tuesday  2026-10-06
    Your Money      Fortnightly   2026-09-30  Twice a month on the 1st and 15th             2026-10-01

    """
  scores = """
    Show            Asked  Old right  Old wrong  New right  New wrong  Both  Old off  New off
    All at Once         3          0          1          0          0     0        -        -
    Book Club          46          0         44         39          2    41      3.8      0.0
    Brand New          19         17          0         14          0    14      0.0      0.0
    Cold Cases         63         19         42         56          2    58     30.3      4.3
    Every Ten Days    145        143          0        140          0   140      0.0      0.0
    Kitchen Table     399         42        355        362         31   393      1.1      0.2
    Long Walks        102         83         17         92          5    97      0.6      0.3
    Morning Brief    1003        639        362        953         36   989      0.5      0.1
    Moving Day        208        192         14        193          7   200      0.1      0.1
    Pay Day            47         22         23         42          0    42      0.6      0.0
    Signed Off        103         95          6         95          3    98      0.1      0.0
    Summer Tides      173        137         34        159          9   168      3.0      1.2
    Whenever          114          3        109          0          0     0        -        -
    Wild Places        66         50         14         58          3    61      1.4      0.7
    Works Council      95          5         88         89          1    90      2.0      0.0
    Your Money         94          2         90         86          3    89      1.6      0.0
    All shows        2680       1449       1199       2378        102  2480      1.6      0.3

    {score_key}

    """

  with_tool(() => {
    sample = run_command("sample").stdout
    expect run_command("labels --on 2026-09-15", input: sample) == CommandResult { stdout: labels }
    expect run_command("score --on 2026-12-31", input: sample) == CommandResult { stdout: scores }
  })
}

test "a failure in Python is reported" with scenarios {
  OldVersion.schedule.answer_next(glue.LibraryError { message: "broken" })
  with_tool(() => {
    expect run_command("labels feeds.csv --on 2026-09-07")
      == refusal(3, "the Python module failed: broken")
  })
}

test "a failure of the trailer filter stops either report" with scenarios {
  OldVersion.is_trailer.answer_next(glue.LibraryError { message: "broken" })
  with_tool(() => {
    expect run_command("{each("labels", "score")} feeds.csv --on 2026-09-07")
      == refusal(3, "the Python module failed: broken")
  })
}
