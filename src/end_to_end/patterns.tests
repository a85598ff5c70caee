// Which pattern a show is given, and how it's scored.
import server/scenarios
import ../calendar { Day, day, series }
import ../main { expect_report, expect_report_of_rows, rows, score_key }
import ../patterns { Pattern, first_and_third_tuesdays, slots, two_dates }

test "a pattern can be any set of weekdays, or fall at the end of the month" with scenarios {
  (june, friday) = (day("2025-06-01"), day("2026-01-02"))
  shows = [
    ("Last Friday", slots(:monthly_on_weekday(:last, :friday), june, 8)),
    ("Month End", slots(:monthly_on_date(31), june, 8)),
    ("Thirtieth", slots(:monthly_on_date(30), june, 8)),
    ("Three Days", slots(:weekly([:monday, :wednesday, :friday]), friday, 15)),
    ("Weekdays", slots(:weekly([:monday, :tuesday, :wednesday, :thursday, :friday]), friday, 25)),
    ("Weekends", slots(:weekly([:saturday, :sunday]), friday, 10)),
  ]

  expect_report("labels --on 2026-02-06", shows, """
    Show         Old label     Old next    New label                        New next
    Last Friday  Monthly       2026-03-02  Monthly on the last Friday       2026-02-27
    Month End    Monthly       2026-03-03  Last day of the month            2026-02-28
    Thirtieth    Monthly       2026-03-02  Monthly on the 30th              2026-02-28
    Three Days   Twice a week  2026-02-08  Mondays, Wednesdays and Fridays  2026-02-09
    Weekdays     Daily         2026-02-07  Every weekday                    2026-02-09
    Weekends     Twice a week  2026-02-04  Saturdays and Sundays            2026-02-07

    """)
}

test "twice a month on a weekday is told from every other week" with scenarios {
  thursdays = Pattern.twice_monthly_on_weekday(:second_and_fourth, :thursday)
  shows = [
    ("Council", first_and_third_tuesdays("2025-07-01", 18)),
    ("Garden", slots(thursdays, day("2025-07-01"), 18)),
    ("Just Started", first_and_third_tuesdays("2026-01-06", 6)),
    ("Long Walks", series("2025-07-22", 18, gap: 14)),
  ]

  expect_report("labels --on 2026-03-26", shows, """
    Show          Old label    Old next    New label                                        New next
    Council       Fortnightly  2026-03-31  Twice a month on the first and third Tuesday     2026-04-07
    Garden        Fortnightly  2026-04-10  Twice a month on the second and fourth Thursday  2026-04-09
    Just Started  Fortnightly  2026-03-31  Every other Tuesday                              2026-03-31
    Long Walks    Fortnightly  2026-03-31  Every other Tuesday                              2026-03-31

    """)
}

test "two dates in the month are a pattern if they're 10 to 20 apart" with scenarios {
  every_day = series("2025-08-01", 205, gap: 1)
  shows = [
    ("Ledger", two_dates(1, 15, "2025-08", 14)),
    ("Nine Apart", every_day.filter(release => calendar.date(release).day is 1 | 10)),
    ("Payroll", two_dates(15, 31, "2025-08", 13)),
    ("Ten Apart", two_dates(2, 12, "2025-08", 14)),
    ("Twenty Apart", two_dates(10, 30, "2025-08", 13)),
    ("Twenty-one Apart", every_day.filter(release => calendar.date(release).day is 1 | 22)),
  ]

  expect_report("labels --on 2026-02-21", shows, """
    Show              Old label    Old next    New label                               New next
    Ledger            Fortnightly  2026-03-02  Twice a month on the 1st and 15th       2026-03-01
    Nine Apart        Fortnightly  2026-02-24  No steady schedule                      -
    Payroll           Fortnightly  2026-03-02  Twice a month on the 15th and last day  2026-02-28
    Ten Apart         Fortnightly  2026-02-26  Twice a month on the 2nd and 12th       2026-03-02
    Twenty Apart      Fortnightly  2026-02-24  Twice a month on the 10th and 30th      2026-02-28
    Twenty-one Apart  Fortnightly  2026-02-15  No steady schedule                      -

    """)
}

test "bonuses, later episodes and one slip don't hide twice a month or every three weeks"
    with scenarios {
  tuesdays = first_and_third_tuesdays("2025-11-04", 18)
  var one_late = two_dates(1, 15, "2025-11", 18)
  one_late[9] += 1
  feed = [
    rows("Extras", tuesdays),
    rows("Extras", tuesdays.map(release => Day(release + 7)), "bonus"),
    rows("Extras", [day("2026-05-07")], title: "Coming soon"),
    rows("One Late", one_late),
    rows("One Skipped", series("2025-10-22", 7, gap: 21) + series("2026-04-08", 4, gap: 21)),
  ]

  expect_report_of_rows("labels --on 2026-05-08", feed, """
    Show         Old label    Old next    New label                                     New next
    Extras       Weekly       2026-05-13  Twice a month on the first and third Tuesday  2026-05-19
    One Late     Fortnightly  2026-05-16  Twice a month on the 1st and 15th             2026-05-15
    One Skipped  Monthly      2026-05-24  Every 3 weeks on Wednesdays                   2026-05-20

    """)
}

test "twice-a-month and three-weekly shows are scored by their patterns" with scenarios {
  shows = [
    ("Council", first_and_third_tuesdays("2026-01-06", 24)),
    ("Ledger", two_dates(1, 15, "2026-01", 24)),
    ("Long Walks", series("2026-01-06", 26, gap: 14)),
    ("Three Weeks", series("2026-01-06", 17, gap: 21)),
  ]

  expect_report("score --on 2026-12-31", shows, """
    Show         Asked  Old right  Old wrong  New right  New wrong  Both  Old off  New off
    Council         23          3         18         17          1    18      2.0      0.4
    Ledger          23          0         21         18          0    18      1.6      0.0
    Long Walks      25         23          0         20          0    20      0.0      0.0
    Three Weeks     16         14          0         11          0    11      0.0      0.0
    All shows       87         40         39         66          1    67      1.0      0.1

    {score_key}

    """)
}
