// Breaks, seasons and return dates.
import server/scenarios
import ../calendar { day, days_in, series }
import ../main { expect_report }
import ../patterns { Pattern, first_and_third_tuesdays, slots, two_dates }

test "a break is 42 days at twice a month, 63 at three weeks and 84 at four" with scenarios {
  shows = [
    ("Dates 41", two_dates(2, 16, "2026-02", 9)),
    ("Dates 42", two_dates(1, 15, "2026-02", 9)),
    ("Four 83", series("2025-11-04", 7, gap: 28)),
    ("Four 84", series("2025-11-03", 7, gap: 28)),
    ("Three 62", series("2026-01-06", 7, gap: 21)),
    ("Three 63", series("2026-01-05", 7, gap: 21)),
  ]

  expect_report("labels --on 2026-07-13", shows, """
    Show      Old label    Old next    New label                                      New next
    Dates 41  Fortnightly  2026-06-18  Twice a month on the 2nd and 16th              2026-07-16
    Dates 42  Fortnightly  2026-06-17  Twice a month on the 1st and 15th, on a break  -
    Four 83   Monthly      2026-05-19  Every 4 weeks on Tuesdays                      2026-07-14
    Four 84   Monthly      2026-05-18  Every 4 weeks on Mondays, on a break           -
    Three 62  Monthly      2026-06-02  Every 3 weeks on Tuesdays                      2026-07-14
    Three 63  Monthly      2026-06-01  Every 3 weeks on Mondays, on a break           -

    """)
}

test "a three-weekly show returns in another week, and a twice-a-month one has seasons"
    with scenarios {
  terms = ["2023-09-05", "2024-09-03", "2025-09-02"]
  shows = [
    ("Other Week", series("2025-10-15", 10, gap: 21) + [day("2026-07-01")]),
    ("Term Time", terms.flat_map(first => first_and_third_tuesdays(first, 18))),
  ]

  expect_report("labels --on 2026-07-15", shows, """
    Show        Old label    Old next    New label                                                      New next
    Other Week  Monthly      2026-08-01  Every 3 weeks on Wednesdays                                    2026-07-22
    Term Time   Fortnightly  2026-06-03  Twice a month on the first and third Tuesday, between seasons  2026-09-01

    """)
}

test "a twice-a-month show that never varies is promised its real return" with scenarios {
  sundays = Pattern.twice_monthly_on_weekday(:first_and_third, :sunday)
  fridays = Pattern.twice_monthly_on_weekday(:first_and_third, :friday)
  years = [2023, 2024, 2025]
  shows = [
    ("Sundays", years.flat_map(year => slots(sundays, day("{year}-08-31"), 20))),
    ("Fridays", years.flat_map(year => slots(fridays, day("{year}-10-31"), 16))),
    ("Dates", years.flat_map(year => two_dates(1, 15, "{year}-09", 20))),
  ]

  expect_report("labels --on 2026-06-28", shows, """
    Show     Old label    Old next    New label                                                     New next
    Dates    Fortnightly  2026-06-30  Twice a month on the 1st and 15th, between seasons            2026-09-01
    Fridays  Fortnightly  2026-07-04  Twice a month on the first and third Friday, between seasons  2026-11-06
    Sundays  Fortnightly  2026-07-06  Twice a month on the first and third Sunday, between seasons  2026-09-06

    """)
}

test "a season that overran by more than a week goes on, with no return date" with scenarios {
  monthly = [2024, 2025, 2026].flat_map(year => slots(:monthly_on_date(15), day("{year}-03-01"), 4))
  premieres = ["2025-04-01", "2025-09-30", "2026-03-31"]
  fortnightly = premieres.flat_map(first => series(first, 7, gap: 14))
  shows = [
    ("Overrun", monthly + days_in(2026, "07-14")),
    ("Usual", monthly),
    ("SevenOver", fortnightly + days_in(2026, "06-30")),
    ("EightOver", fortnightly + days_in(2026, "07-01")),
  ]

  expect_report("labels --on 2026-07-20", shows, """
    Show       Old label    Old next    New label                             New next
    EightOver  Fortnightly  2026-07-14  Every other Tuesday, in season        2026-07-21
    Overrun    Occasional   2026-10-01  Monthly on the 15th, in season        2026-08-15
    SevenOver  Fortnightly  2026-07-13  Every other Tuesday, between seasons  2026-09-29
    Usual      Occasional   2026-09-02  Monthly on the 15th, between seasons  2027-03-15

    """)
}

test "a return date is withdrawn when it comes, and the premiere starts a season" with scenarios {
  mondays = ["2025-01-06", "2025-07-07", "2026-01-05"].flat_map(first => series(first, 8))
  tuesdays = ["2025-01-07", "2025-07-08", "2026-01-06"].flat_map(first => series(first, 8))
  shows = [
    ("Back Today", mondays + [day("2026-07-06")]),
    ("Due Today", mondays),
    ("Due Tomorrow", tuesdays),
  ]

  expect_report("labels --on 2026-07-06", shows, """
    Show          Old label  Old next    New label                            New next
    Back Today    Monthly    2026-08-07  Weekly on Mondays, in season         2026-07-13
    Due Today     Weekly     2026-03-02  Weekly on Mondays, between seasons   -
    Due Tomorrow  Weekly     2026-03-03  Weekly on Tuesdays, between seasons  2026-07-07

    """)
}
