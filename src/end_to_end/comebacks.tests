// Weekly shows that come back from a break.
import server/scenarios
import ../calendar { day, days_in, series }
import ../main { expect_report, score_key }
import ../patterns { slots }

const tides = "05-11 05-18 06-01 06-15 06-22 06-29"
const birds = "05-25 06-01 06-08 06-15 06-22 06-29"
const autumn = "09-07 09-14 09-21 09-28"
const harbour = """
  01-05 01-12 01-19 01-26 02-02 02-10 02-16 02-24 03-02 03-09 03-16 03-23
  03-30 04-06 04-14 04-20 04-27 05-04 05-11 05-18 05-25 06-08 06-16 06-29
  """

test "skipped weeks, late episodes and extras don't cost a returning show its label"
    with scenarios {
  shows = [
    ("Tides", days_in(2026, "{tides} {autumn}")),
    ("Birds", days_in(2026, "{birds} 07-23 {autumn}")),
    ("Harbour", days_in(2026, "{harbour} {autumn}")),
    ("Two", days_in(2026, "{birds} 07-16 08-27 09-07")),
  ]

  expect_report("labels --on 2026-09-07", shows, """
    Show     Old label    Old next    New label          New next
    Birds    Monthly      2026-09-25  Weekly on Mondays  2026-09-14
    Harbour  Monthly      2026-09-29  Weekly on Mondays  2026-09-14
    Tides    Monthly      2026-09-29  Weekly on Mondays  2026-09-14
    Two      Fortnightly  2026-09-24  Weekly on Mondays  2026-09-14

    """)
  expect_report("labels --on 2026-09-16", shows[..3], """
    Show     Old label  Old next    New label          New next
    Birds    Monthly    2026-10-02  Weekly on Mondays  2026-09-21
    Harbour  Monthly    2026-10-06  Weekly on Mondays  2026-09-21
    Tides    Monthly    2026-10-05  Weekly on Mondays  2026-09-21

    """)
}

test "a weekly show that returns and goes quiet is on a break" with scenarios {
  shows = [
    ("Thursdays", days_in(2026, "05-14 05-21 06-04 06-18 06-25 07-02 09-03")),
    ("Tides", days_in(2026, "{tides} 09-07")),
  ]

  expect_report("labels --on 2026-10-05", shows, """
    Show       Old label  Old next    New label                        New next
    Thursdays  Monthly    2026-09-24  Weekly on Thursdays, on a break  -
    Tides      Monthly    2026-09-29  Weekly on Mondays, on a break    -

    """)
}

test "another weekday, a monthly pattern or three extras cost a show its label" with scenarios {
  first_mondays = slots(:monthly_on_weekday(:first, :monday), day("2025-05-05"), 17)
  shows = [
    ("Friday", days_in(2026, "{tides} 10-02")),
    ("Slowed", series("2025-03-31", 6) + first_mondays),
    ("Three", days_in(2026, "{birds} 07-16 08-04 08-21 10-05")),
  ]

  expect_report("labels --on 2026-10-05", shows, """
    Show    Old label  Old next    New label                    New next
    Friday  Monthly    2026-10-29  No steady schedule           -
    Slowed  Monthly    2026-11-05  Monthly on the first Monday  2026-11-02
    Three   Monthly    2026-10-26  No steady schedule           -

    """)
}

test "a returning show is scored as a weekly one" with scenarios {
  expect_report("score --on 2026-09-28", [("Tides", days_in(2026, "{tides} {autumn}"))], """
    Show       Asked  Old right  Old wrong  New right  New wrong  Both  Old off  New off
    Tides          9          0          7          3          1     4     25.5     15.8
    All shows      9          0          7          3          1     4     25.5     15.8

    {score_key}

    """)
}
