// Shows that are "About every N days".
import server/scenarios
import ../calendar { Day, day, days_in, series }
import ../main { expect_report, expect_report_of_rows, rows, score_key }
import ../patterns { slots }

fn every_ten_days(first: Str, count: Size = 6) -> List<Day> { series(first, count, gap: 10) }

test "a show with even gaps but no fixed day has a rough schedule" with scenarios {
  quarters = ["2025-01", "2025-04", "2025-07", "2025-10", "2026-01", "2026-04"]
  shows = [
    ("Any Day", days_in(2026, "05-06 05-14 05-20 05-29 06-03 06-11")),
    ("Mid Month", days_in(2026, "01-10 02-13 03-11 04-14 05-09 06-12")),
    ("Quarterly", quarters.map(month => day("{month}-01"))),
    ("Ten Days", every_ten_days("2026-04-04", 8)),
  ]

  expect_report("labels --on 2026-06-15", shows, """
    Show       Old label   Old next    New label            New next
    Any Day    Weekly      2026-06-18  About every 7 days   2026-06-18
    Mid Month  Monthly     2026-07-13  About every 31 days  2026-07-13
    Quarterly  Occasional  2026-07-01  About every 91 days  2026-07-01
    Ten Days   Weekly      2026-06-23  About every 10 days  2026-06-23

    """)
}

test "a rough schedule's gaps are five days or more, and under twice the shortest" with scenarios {
  shows = [
    ("Gap Of Four", days_in(2026, "05-19 05-24 05-30 06-03 06-09 06-14")),
    ("Gaps Of Five", series("2026-05-20", 6, gap: 5)),
    ("Just Twice", days_in(2026, "04-15 04-24 05-06 05-24 06-03 06-14")),
    ("Under Twice", days_in(2026, "04-16 04-25 05-07 05-24 06-03 06-14")),
  ]

  expect_report("labels --on 2026-06-15", shows, """
    Show          Old label     Old next    New label            New next
    Gap Of Four   Weekly        2026-06-19  No steady schedule   -
    Gaps Of Five  Twice a week  2026-06-19  About every 5 days   2026-06-19
    Just Twice    Fortnightly   2026-06-26  No steady schedule   -
    Under Twice   Fortnightly   2026-06-26  About every 12 days  2026-06-26

    """)
}

test "a rough schedule is the rounded average over the latest six release days" with scenarios {
  shows = [
    ("Back For Five", every_ten_days("2025-12-17") + every_ten_days("2026-05-06", 5)),
    ("Back For Six", every_ten_days("2025-12-07") + every_ten_days("2026-04-26")),
    ("Five So Far", every_ten_days("2026-05-06", 5)),
    ("Rounds Down", days_in(2026, "04-24 05-04 05-15 05-25 06-05 06-15")),
    ("Rounds Up", days_in(2026, "04-23 05-04 05-14 05-25 06-04 06-15")),
  ]

  expect_report("labels --on 2026-06-15", shows, """
    Show           Old label    Old next    New label            New next
    Back For Five  Monthly      2026-07-11  No steady schedule   -
    Back For Six   Weekly       2026-06-25  About every 10 days  2026-06-25
    Five So Far    Weekly       2026-06-25  Too few releases     -
    Rounds Down    Fortnightly  2026-06-25  About every 10 days  2026-06-25
    Rounds Up      Fortnightly  2026-06-26  About every 11 days  2026-06-26

    """)
}

test "a rough schedule has breaks and an end, but no seasons" with scenarios {
  shows = [
    ("Quiet 30 Days", every_ten_days("2026-03-27")),
    ("Quiet 365 Days", every_ten_days("2025-04-26")),
    ("Quiet 366 Days", every_ten_days("2025-04-25")),
    (
      "Third Run",
      ["2025-06-27", "2025-11-24", "2026-04-23"].flat_map(first => every_ten_days(first)),
    ),
  ]

  expect_report("labels --on 2026-06-15", shows, """
    Show            Old label  Old next    New label                        New next
    Quiet 30 Days   Weekly     2026-05-26  About every 10 days, on a break  -
    Quiet 365 Days  Weekly     2025-06-25  About every 10 days, on a break  -
    Quiet 366 Days  Weekly     2025-06-24  Inactive                         -
    Third Run       Weekly     2026-06-22  About every 10 days              2026-06-22

    """)
}

test "a pattern comes before a rough schedule, which goes by the release days so far"
    with scenarios {
  feed = [
    rows("One Late", days_in(2026, "04-14 04-21 04-28 05-05 05-12 05-19 05-27 06-02 06-09")),
    rows("Pay Day", slots(:monthly_on_date(15), day("2026-01-01"), 6)),
    rows("Two Parts", every_ten_days("2026-04-21") + days_in(2026, "06-10 06-17")),
    rows("Two Parts", [day("2026-06-14")], "trailer", "Coming soon"),
  ]

  expect_report_of_rows("labels --on 2026-06-15", feed, """
    Show       Old label  Old next    New label            New next
    One Late   Weekly     2026-06-16  Weekly on Tuesdays   2026-06-16
    Pay Day    Monthly    2026-07-15  Monthly on the 15th  2026-07-15
    Two Parts  Weekly     2026-06-20  About every 10 days  2026-06-20

    """)
}

test "only the old version names an overdue show's date, and a bonus doesn't move it"
    with scenarios {
  feed = [
    rows("Due Today", every_ten_days("2026-04-16")),
    rows("Due Tomorrow", every_ten_days("2026-04-17")),
    rows("Overdue", every_ten_days("2026-04-06")),
    rows("With Bonus", every_ten_days("2026-04-17")),
    rows("With Bonus", [day("2026-06-13")], "bonus"),
  ]

  expect_report_of_rows("labels --on 2026-06-15", feed, """
    Show          Old label  Old next    New label            New next
    Due Today     Weekly     2026-06-15  About every 10 days  -
    Due Tomorrow  Weekly     2026-06-16  About every 10 days  2026-06-16
    Overdue       Weekly     2026-06-05  About every 10 days  -
    With Bonus    Weekly     2026-06-22  About every 10 days  2026-06-16

    """)
}

test "a rough date is right only on the very day" with scenarios {
  shows = [
    ("Any Day", days_in(2026, "04-22 04-30 05-06 05-15 05-20 05-28 06-04 06-10 06-18 06-25")),
    ("Ten Days", every_ten_days("2026-03-25", 10)),
    ("Took A Break", every_ten_days("2026-02-18", 7) + every_ten_days("2026-06-03", 3)),
  ]

  expect_report("score --on 2026-06-30", shows, """
    Show          Asked  Old right  Old wrong  New right  New wrong  Both  Old off  New off
    Any Day           9          2          5          2          2     4      0.5      0.5
    Ten Days          9          7          0          4          0     4      0.0      0.0
    Took A Break      9          4          3          1          1     2     17.5     17.5
    All shows        27         13          8          7          3    10      3.7      3.7

    {score_key}

    """)
}
