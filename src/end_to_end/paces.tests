// How many releases it takes to earn a schedule, or to change its pace.
import server/scenarios
import ../calendar { Day, day, days_in, series }
import ../main { expect_report, score_key }
import ../patterns { first_and_third_tuesdays, slots }

fn festival() -> List<Day> {
  series("2025-06-13", 3, gap: 1) + series("2026-06-12", 3, gap: 1)
}

fn now_weekly() -> List<Day> { series("2025-06-03", 20, gap: 14) + series("2026-03-03", 14) }

test "two short bursts aren't a schedule, however far apart they are" with scenarios {
  scattered = days_in(2024, "01-09 02-21 04-01 05-16 07-02 08-14 10-07 11-21")
  june = series("2026-06-07", 8, gap: 1)
  shows = [
    ("Festival", festival()),
    ("Twenty", series("2026-04-01", 7, gap: 1) + june),
    ("TwentyOne", series("2026-04-01", 8, gap: 1) + june),
    ("Scattered", scattered + festival()),
  ]

  expect_report("labels --on 2026-06-14", shows, """
    Show       Old label   Old next    New label           New next
    Festival   Occasional  2026-08-26  Too few releases    -
    Scattered  Occasional  2026-08-26  No steady schedule  -
    Twenty     Daily       2026-06-15  Too few releases    -
    TwentyOne  Daily       2026-06-15  Daily               2026-06-15

    """)
}

test "six releases three or four weeks apart are a pattern, and five weeks apart aren't"
    with scenarios {
  shows = [
    ("Book Club", slots(:monthly_on_weekday(:first, :sunday), day("2025-10-01"), 9)),
    ("Five So Far", series("2026-03-10", 5, gap: 21)),
    ("Five Weeks", series("2025-09-30", 8, gap: 35)),
    ("Four Weeks", series("2025-11-21", 8, gap: 28)),
    ("Six So Far", series("2026-02-17", 6, gap: 21)),
  ]

  expect_report("labels --on 2026-06-10", shows, """
    Show         Old label  Old next    New label                    New next
    Book Club    Monthly    2026-07-08  Monthly on the first Sunday  2026-07-05
    Five So Far  Monthly    2026-06-23  Too few releases             -
    Five Weeks   Monthly    2026-07-07  About every 35 days          2026-07-07
    Four Weeks   Monthly    2026-07-03  Every 4 weeks on Fridays     2026-07-03
    Six So Far   Monthly    2026-06-23  Every 3 weeks on Tuesdays    2026-06-23

    """)
}

test "a fortnightly show that goes weekly is called weekly" with scenarios {
  expect_report("labels --on 2026-04-28", [("NowWeekly", now_weekly())], """
    Show       Old label  Old next    New label           New next
    NowWeekly  Weekly     2026-05-05  Weekly on Tuesdays  2026-05-05

    """)
}

test "six release days set a new pace, and five don't" with scenarios {
  shows = [
    ("FiveFortnights", series("2025-09-16", 23) + series("2026-02-24", 5, gap: 14)),
    ("SixFortnights", series("2025-09-02", 23) + series("2026-02-10", 6, gap: 14)),
    ("FiveWeeks", series("2025-07-01", 19, gap: 14) + series("2026-03-24", 5)),
    ("SixWeeks", series("2025-06-24", 19, gap: 14) + series("2026-03-17", 6)),
  ]

  expect_report("labels --on 2026-04-21", shows, """
    Show            Old label    Old next    New label            New next
    FiveFortnights  Fortnightly  2026-05-04  Weekly on Tuesdays   2026-04-28
    FiveWeeks       Weekly       2026-04-29  Every other Tuesday  2026-05-05
    SixFortnights   Fortnightly  2026-05-05  Every other Tuesday  2026-05-05
    SixWeeks        Weekly       2026-04-28  Weekly on Tuesdays   2026-04-28

    """)
}

test "six release days set a slower pace too, and five don't" with scenarios {
  shows = [
    ("Gone Fortnightly", first_and_third_tuesdays("2025-07-01", 18) + days_in(2026, "03-31 04-14")),
    ("Slower By Five", series("2025-09-08", 19) + series("2026-01-19", 5, gap: 21)),
    ("Slower By Six", series("2025-08-18", 19) + series("2025-12-29", 6, gap: 21)),
    ("Slowest", series("2025-07-14", 19) + series("2025-11-24", 6, gap: 28)),
  ]

  expect_report("labels --on 2026-04-14", shows, """
    Show              Old label    Old next    New label                 New next
    Gone Fortnightly  Fortnightly  2026-04-28  Every other Tuesday       2026-04-28
    Slower By Five    Monthly      2026-05-01  Weekly on Mondays         2026-04-20
    Slower By Six     Monthly      2026-05-04  Every 3 weeks on Mondays  2026-05-04
    Slowest           Monthly      2026-05-11  Every 4 weeks on Mondays  2026-05-11

    """)
}

test "six release days make a show monthly, whatever it was, and five don't" with scenarios {
  fifteenths = slots(:monthly_on_date(15), day("2026-01-01"), 6)
  first_mondays = days_in(2026, "02-02 03-02 04-06 05-04 06-01")
  shows = [
    ("Daily", series("2025-12-01", 31, gap: 1) + fifteenths),
    ("Mondays", series("2025-07-07", 27) + first_mondays),
    ("OnlyFive", series("2025-08-04", 26) + first_mondays),
  ]

  expect_report("labels --on 2026-06-15", shows, """
    Show      Old label  Old next    New label                    New next
    Daily     Monthly    2026-07-15  Monthly on the 15th          2026-07-15
    Mondays   Monthly    2026-06-30  Monthly on the first Monday  2026-07-06
    OnlyFive  Monthly    2026-06-26  Weekly on Mondays            2026-06-22

    """)
}

test "three releases on another weekday drop the old one, and six set the new one" with scenarios {
  shows = [
    ("Moved 2", series("2026-01-13", 20) + series("2026-06-05", 2)),
    ("Moved 3", series("2026-01-06", 20) + series("2026-05-29", 3)),
    ("Moved 5", series("2025-12-23", 20) + series("2026-05-15", 5)),
    ("Moved 6", series("2025-12-16", 20) + series("2026-05-08", 6)),
  ]

  expect_report("labels --on 2026-06-12", shows, """
    Show     Old label  Old next    New label           New next
    Moved 2  Weekly     2026-06-20  Weekly on Tuesdays  2026-06-16
    Moved 3  Weekly     2026-06-20  About every 8 days  2026-06-20
    Moved 5  Weekly     2026-06-20  About every 8 days  2026-06-20
    Moved 6  Weekly     2026-06-19  Weekly on Fridays   2026-06-19

    """)
}

test "the scores follow a change of pace, and have no promise from two bursts" with scenarios {
  shows = [("NowWeekly", now_weekly()), ("Festival", festival() + [day("2026-06-27")])]
  expect_report("score --on 2026-06-30", shows, """
    Show       Asked  Old right  Old wrong  New right  New wrong  Both  Old off  New off
    Festival       6          0          4          0          0     0        -        -
    NowWeekly     33         26          5         25          3    28      0.8      0.8
    All shows     39         26          9         25          3    28      0.8      0.8

    {score_key}

    """)
}
