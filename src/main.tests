// These tests run the real main, and the real Python, on a simulated machine. This file has the
// helpers, and the tests of the commands themselves. end_to_end/ has a file for each other subject.
import glue
import server/scenarios { CommandResult, run_command }
import ./calendar { day, days_in, series }
import ./old_version { OldVersion }
import ./patterns { slots }

const summer_off = """
  show,published,title
  Tides,2026-05-14,Coming soon
  Tides,2026-05-25,One
  Tides,2026-06-01,Two
  Tides,2026-06-08,Three
  Tides,2026-06-15,Four
  Tides,2026-06-22,Five
  Tides,2026-06-29T06:00:00-04:00,"Six, part 1"
  Tides,2026-06-29T22:00:00-04:00,"Six, part 2"
  Tides,2026-09-07,Seven
  Tides,2026-09-14,Eight
  Birds,2026-09-01,Pilot
  """

pub fn with_tool(scene: fn()) {
  scenarios.run(main, autostart: false, files: [("feeds.csv", summer_off)], scene)
}

pub fn rows(name: Str, days: [Day], episode_type: Str = "", title: Str = "Episode") -> Text {
  days.map(release => "{name},{calendar.date(release)},{title},{episode_type}\n").join("")
}

// Gives the feeds to the command in each way that it takes them.
pub fn expect_report_of_csv(command: Str, input: Str, expected: Str) {
  report = CommandResult { stdout: expected }
  with_tool(() => {
    scenarios.write_file("given.csv", input)
    expect run_command("{command} given.csv") == report
    expect run_command("{command} -", input: input) == report
    expect run_command(command, input: input) == report
  })
}

pub fn expect_report_of_rows(command: Str, feed: [Text], expected: Str) {
  expect_report_of_csv(command, "show,published,title,type\n{feed.join("")}", expected)
}

pub fn expect_report(command: Str, shows: [(Str, List<Day>)], expected: Str) {
  expect_report_of_rows(command, shows.map(((name, days)) => rows(name, days)), expected)
}

pub fn refusal(exit_code: u8, message: Str) -> CommandResult {
  CommandResult { exit_code, stderr: "next-episode: {message}\n" }
}

pub const score_key = """
  Asked: release days that had a later one to predict. Right: named the very day.
  Both: times that both versions named a day. Off: the average miss on those, in days.
  """

test "a weekly show that took the summer off is monthly only to the old version" with scenarios {
  expect_report_of_csv("labels --on 2026-09-07", summer_off, """
    Show   Old label         Old next    New label          New next
    Birds  Too few releases  -           Too few releases   -
    Tides  Monthly           2026-09-27  Weekly on Mondays  2026-09-14

    """)
}

test "a trailer isn't evidence, and a show isn't listed before it posts" with scenarios {
  expect_report_of_csv("labels --on 2026-06-01", summer_off, """
    Show   Old label         Old next  New label         New next
    Tides  Too few releases  -         Too few releases  -

    """)
}

test "both versions are scored on the same release days" with scenarios {
  expect_report_of_csv("score --on 2026-09-14", summer_off, """
    Show       Asked  Old right  Old wrong  New right  New wrong  Both  Old off  New off
    Birds          0          0          0          0          0     0        -        -
    Tides          7          3          2          1          1     2     38.0     31.5
    All shows      7          3          2          1          1     2     38.0     31.5

    {score_key}

    """)
}

test "the samples give the two reports in README.md" with scenarios {
  labels = """
    Show            Old label     Old next    New label                                     New next
    All at Once     Occasional    2027-03-01  Too few releases                              -
    Book Club       Monthly       2026-10-07  Monthly on the first Sunday                   2026-10-04
    Brand New       Weekly        2026-09-17  Too few releases                              -
    Cold Cases      Weekly        2026-07-01  Weekly on Wednesdays, between seasons         2026-11-04
    Every Ten Days  Weekly        2026-09-23  About every 10 days                           2026-09-23
    Kitchen Table   Twice a week  2026-09-19  Tuesdays and Fridays                          2026-09-18
    Long Walks      Fortnightly   2026-09-24  Every other Thursday                          2026-09-24
    Morning Brief   Daily         2026-09-16  Every weekday                                 2026-09-16
    Moving Day      Weekly        2026-09-18  Weekly on Fridays                             2026-09-18
    Pay Day         Monthly       2026-10-16  Monthly on the 15th                           2026-10-15
    Signed Off      Weekly        2025-01-04  Inactive                                      -
    Summer Tides    Monthly       2026-10-05  Weekly on Mondays, in season                  2026-09-21
    Whenever        Weekly        2026-08-29  No steady schedule                            -
    Wild Places     Monthly       2026-09-30  Every 3 weeks on Wednesdays                   2026-09-30
    Works Council   Fortnightly   2026-09-29  Twice a month on the first and third Tuesday  2026-10-06
    Your Money      Fortnightly   2026-09-30  Twice a month on the 1st and 15th             2026-10-01

    """
  scores = """
    Show            Asked  Old right  Old wrong  New right  New wrong  Both  Old off  New off
    All at Once         3          0          1          0          0     0        -        -
    Book Club          46          0         44         39          2    41      3.8      0.0
    Brand New          19         17          0         14          0    14      0.0      0.0
    Cold Cases         63         19         42         56          2    58     30.3      4.3
    Every Ten Days    145        143          0        140          0   140      0.0      0.0
    Kitchen Table     399         42        355        362         31   393      1.1      0.2
    Long Walks        102         83         17         92          5    97      0.6      0.3
    Morning Brief    1003        639        362        953         36   989      0.5      0.1
    Moving Day        208        192         14        193          7   200      0.1      0.1
    Pay Day            47         22         23         42          0    42      0.6      0.0
    Signed Off        103         95          6         95          3    98      0.1      0.0
    Summer Tides      173        137         34        159          9   168      3.0      1.2
    Whenever          114          3        109          0          0     0        -        -
    Wild Places        66         50         14         58          3    61      1.4      0.7
    Works Council      95          5         88         89          1    90      2.0      0.0
    Your Money         94          2         90         86          3    89      1.6      0.0
    All shows        2680       1449       1199       2378        102  2480      1.6      0.3

    {score_key}

    """

  with_tool(() => {
    sample = run_command("sample").stdout
    expect run_command("labels --on 2026-09-15", input: sample) == CommandResult { stdout: labels }
    expect run_command("score --on 2026-12-31", input: sample) == CommandResult { stdout: scores }
  })
}

test "without --on, an episode of today counts and one of tomorrow doesn't" with scenarios {
  // The simulated clock starts on 2027-03-01.
  input = "show,published,title\nToday,2027-03-01,One\nTomorrow,2027-03-02,One\n"
  with_tool(() => {
    printed = run_command(each("labels", "score"), input: input).stdout
    expect printed.contains("Today") and not printed.contains("Tomorrow")
  })
}

test "a bonus after a finale leaves a show between seasons, if its type says so" with scenarios {
  mondays = ["2024-01-01", "2024-07-01", "2024-12-30"].flat_map(first => series(first, 10))
  extra = [day("2025-03-13")]
  feed = [
    rows("Marked", mondays),
    rows("Marked", extra, "bonus"),
    rows("Unmarked", mondays),
    rows("Unmarked", extra, title: "Bonus: listener questions"),
  ]

  expect_report_of_rows("labels --on 2025-03-14", feed, """
    Show      Old label  Old next    New label                           New next
    Marked    Weekly     2025-03-21  Weekly on Mondays, between seasons  2025-06-30
    Unmarked  Weekly     2025-03-21  Weekly on Mondays, in season        2025-03-17

    """)
}

test "a bonus six days before a premiere doesn't bring the finale forward" with scenarios {
  mondays = ["2025-01-06", "2025-07-07", "2026-01-05"].flat_map(first => series(first, 8))
  extra = [day("2025-12-30")]
  feed = [
    rows("Marked", mondays),
    rows("Marked", extra, "bonus"),
    rows("Unmarked", mondays),
    rows("Unmarked", extra, "full"),
  ]

  expect_report_of_rows("labels --on 2026-02-17", feed, """
    Show      Old label  Old next    New label                           New next
    Marked    Weekly     2026-02-23  Weekly on Mondays, in season        2026-02-23
    Unmarked  Weekly     2026-02-23  Weekly on Mondays, between seasons  2026-06-22

    """)
}

test "a bonus isn't evidence or a sign of life, and doesn't spoil a comeback" with scenarios {
  today = [day("2026-02-09")]
  in_the_break = days_in(2025, "11-06 12-02 12-24") + days_in(2026, "01-17")
  feed = [
    rows("BonusAndFull", series("2026-01-05", 6)),
    rows("BonusAndFull", today, "bonus"),
    rows("BonusAndTrailer", series("2026-01-05", 5)),
    rows("BonusAndTrailer", today, " Bonus "),
    rows("BonusAndTrailer", today, title: "Trailer"),
    rows("Ended", series("2024-11-04", 8)),
    rows("Ended", [day("2026-02-05")], "bonus"),
    rows("OnlyBonus", series("2026-01-05", 6), "bonus"),
    rows("Returning", series("2025-09-01", 8) + today),
    rows("Returning", in_the_break, "bonus"),
  ]

  expect_report_of_rows("labels --on 2026-02-10", feed, """
    Show             Old label   Old next    New label          New next
    BonusAndFull     Weekly      2026-02-16  Weekly on Mondays  2026-02-16
    BonusAndTrailer  Weekly      2026-02-16  Too few releases   -
    Ended            Occasional  2026-05-03  Inactive           -
    OnlyBonus        Weekly      2026-02-16  Too few releases   -
    Returning        Monthly     2026-03-03  Weekly on Mondays  2026-02-16

    """)
}

test "a bonus day is still a question and an answer in the scores" with scenarios {
  feed = [
    rows("Extras", series("2026-01-05", 10)),
    rows("Extras", days_in(2026, "01-08 01-23 02-11 02-21 03-05"), "bonus"),
  ]

  expect_report_of_rows("score --on 2026-03-31", feed, """
    Show       Asked  Old right  Old wrong  New right  New wrong  Both  Old off  New off
    Extras        14          3          9          4          3     7      1.6      1.6
    All shows     14          3          9          4          3     7      1.6      1.6

    {score_key}

    """)
}

fn every_ten_days(first: Str, count: Size = 6) -> List<Day> { series(first, count, gap: 10) }

test "a show with a rhythm but no fixed day has a rough schedule" with scenarios {
  quarters = ["2025-01", "2025-04", "2025-07", "2025-10", "2026-01", "2026-04"]
  shows = [
    ("Any Day", days_in(2026, "05-06 05-14 05-20 05-29 06-03 06-11")),
    ("Mid Month", days_in(2026, "01-10 02-13 03-11 04-14 05-09 06-12")),
    ("Quarterly", quarters.map(month => day("{month}-01"))),
    ("Ten Days", every_ten_days("2026-04-04", 8)),
  ]

  expect_report("labels --on 2026-06-15", shows, """
    Show       Old label   Old next    New label            New next
    Any Day    Weekly      2026-06-18  About every 7 days   2026-06-18
    Mid Month  Monthly     2026-07-13  About every 31 days  2026-07-13
    Quarterly  Occasional  2026-07-01  About every 91 days  2026-07-01
    Ten Days   Weekly      2026-06-23  About every 10 days  2026-06-23

    """)
}

test "a rough schedule's gaps are five days or more, and under twice the shortest" with scenarios {
  shows = [
    ("Gap Of Four", days_in(2026, "05-19 05-24 05-30 06-03 06-09 06-14")),
    ("Gaps Of Five", series("2026-05-20", 6, gap: 5)),
    ("Just Twice", days_in(2026, "04-15 04-24 05-06 05-24 06-03 06-14")),
    ("Under Twice", days_in(2026, "04-16 04-25 05-07 05-24 06-03 06-14")),
  ]

  expect_report("labels --on 2026-06-15", shows, """
    Show          Old label     Old next    New label            New next
    Gap Of Four   Weekly        2026-06-19  No steady schedule   -
    Gaps Of Five  Twice a week  2026-06-19  About every 5 days   2026-06-19
    Just Twice    Fortnightly   2026-06-26  No steady schedule   -
    Under Twice   Fortnightly   2026-06-26  About every 12 days  2026-06-26

    """)
}

test "a rough schedule is the rounded average over the latest six release days" with scenarios {
  shows = [
    ("Back For Five", every_ten_days("2025-12-17") + every_ten_days("2026-05-06", 5)),
    ("Back For Six", every_ten_days("2025-12-07") + every_ten_days("2026-04-26")),
    ("Five So Far", every_ten_days("2026-05-06", 5)),
    ("Rounds Down", days_in(2026, "04-24 05-04 05-15 05-25 06-05 06-15")),
    ("Rounds Up", days_in(2026, "04-23 05-04 05-14 05-25 06-04 06-15")),
  ]

  expect_report("labels --on 2026-06-15", shows, """
    Show           Old label    Old next    New label            New next
    Back For Five  Monthly      2026-07-11  No steady schedule   -
    Back For Six   Weekly       2026-06-25  About every 10 days  2026-06-25
    Five So Far    Weekly       2026-06-25  Too few releases     -
    Rounds Down    Fortnightly  2026-06-25  About every 10 days  2026-06-25
    Rounds Up      Fortnightly  2026-06-26  About every 11 days  2026-06-26

    """)
}

test "a rough schedule has breaks and an end, but no seasons" with scenarios {
  shows = [
    ("Quiet 30 Days", every_ten_days("2026-03-27")),
    ("Quiet 365 Days", every_ten_days("2025-04-26")),
    ("Quiet 366 Days", every_ten_days("2025-04-25")),
    (
      "Third Run",
      ["2025-06-27", "2025-11-24", "2026-04-23"].flat_map(first => every_ten_days(first)),
    ),
  ]

  expect_report("labels --on 2026-06-15", shows, """
    Show            Old label  Old next    New label                        New next
    Quiet 30 Days   Weekly     2026-05-26  About every 10 days, on a break  -
    Quiet 365 Days  Weekly     2025-06-25  About every 10 days, on a break  -
    Quiet 366 Days  Weekly     2025-06-24  Inactive                         -
    Third Run       Weekly     2026-06-22  About every 10 days              2026-06-22

    """)
}

test "a pattern comes before a rough schedule, which goes by the release days so far"
    with scenarios {
  feed = [
    rows("One Late", days_in(2026, "04-14 04-21 04-28 05-05 05-12 05-19 05-27 06-02 06-09")),
    rows("Pay Day", slots(:monthly_on_date(15), day("2026-01-01"), 6)),
    rows("Two Parts", every_ten_days("2026-04-21") + days_in(2026, "06-10 06-17")),
    rows("Two Parts", [day("2026-06-14")], "trailer", "Coming soon"),
  ]

  expect_report_of_rows("labels --on 2026-06-15", feed, """
    Show       Old label  Old next    New label            New next
    One Late   Weekly     2026-06-16  Weekly on Tuesdays   2026-06-16
    Pay Day    Monthly    2026-07-15  Monthly on the 15th  2026-07-15
    Two Parts  Weekly     2026-06-20  About every 10 days  2026-06-20

    """)
}

test "a rough date is right only on the very day" with scenarios {
  shows = [
    ("Any Day", days_in(2026, "04-22 04-30 05-06 05-15 05-20 05-28 06-04 06-10 06-18 06-25")),
    ("Ten Days", every_ten_days("2026-03-25", 10)),
    ("Took A Break", every_ten_days("2026-02-18", 7) + every_ten_days("2026-06-03", 3)),
  ]

  expect_report("score --on 2026-06-30", shows, """
    Show          Asked  Old right  Old wrong  New right  New wrong  Both  Old off  New off
    Any Day           9          2          5          2          2     4      0.5      0.5
    Ten Days          9          7          0          4          0     4      0.0      0.0
    Took A Break      9          4          3          1          1     2     17.5     17.5
    All shows        27         13          8          7          3    10      3.7      3.7

    {score_key}

    """)
}

test "only the old version names an overdue show's date, and a bonus doesn't move it"
    with scenarios {
  feed = [
    rows("Due Today", every_ten_days("2026-04-16")),
    rows("Due Tomorrow", every_ten_days("2026-04-17")),
    rows("Overdue", every_ten_days("2026-04-06")),
    rows("With Bonus", every_ten_days("2026-04-17")),
    rows("With Bonus", [day("2026-06-13")], "bonus"),
  ]

  expect_report_of_rows("labels --on 2026-06-15", feed, """
    Show          Old label  Old next    New label            New next
    Due Today     Weekly     2026-06-15  About every 10 days  -
    Due Tomorrow  Weekly     2026-06-16  About every 10 days  2026-06-16
    Overdue       Weekly     2026-06-05  About every 10 days  -
    With Bonus    Weekly     2026-06-22  About every 10 days  2026-06-16

    """)
}

test "a failure in Python is reported" with scenarios {
  OldVersion.schedule.answer_next(glue.LibraryError { message: "broken" })
  with_tool(() => {
    expect run_command("labels feeds.csv --on 2026-09-07")
      == refusal(3, "the Python module failed: broken")
  })
}

test "a failure of the trailer filter stops either report" with scenarios {
  OldVersion.is_trailer.answer_next(glue.LibraryError { message: "broken" })
  with_tool(() => {
    expect run_command("{each("labels", "score")} feeds.csv --on 2026-09-07")
      == refusal(3, "the Python module failed: broken")
  })
}
