// Bonus episodes, which only the new version ignores.
import server/scenarios
import ../calendar { day, days_in, series }
import ../main { expect_report_of_rows, rows, score_key }

test "a bonus isn't evidence or a sign of life, and doesn't spoil a comeback" with scenarios {
  today = [day("2026-02-09")]
  in_the_break = days_in(2025, "11-06 12-02 12-24") + days_in(2026, "01-17")
  feed = [
    rows("BonusAndFull", series("2026-01-05", 6)),
    rows("BonusAndFull", today, "bonus"),
    rows("BonusAndTrailer", series("2026-01-05", 5)),
    rows("BonusAndTrailer", today, " Bonus "),
    rows("BonusAndTrailer", today, title: "Trailer"),
    rows("Ended", series("2024-11-04", 8)),
    rows("Ended", [day("2026-02-05")], "bonus"),
    rows("OnlyBonus", series("2026-01-05", 6), "bonus"),
    rows("Returning", series("2025-09-01", 8) + today),
    rows("Returning", in_the_break, "bonus"),
  ]

  expect_report_of_rows("labels --on 2026-02-10", feed, """
    Show             Old label   Old next    New label          New next
    BonusAndFull     Weekly      2026-02-16  Weekly on Mondays  2026-02-16
    BonusAndTrailer  Weekly      2026-02-16  Too few releases   -
    Ended            Occasional  2026-05-03  Inactive           -
    OnlyBonus        Weekly      2026-02-16  Too few releases   -
    Returning        Monthly     2026-03-03  Weekly on Mondays  2026-02-16

    """)
}

test "a bonus after a finale leaves a show between seasons, if its type says so" with scenarios {
  mondays = ["2024-01-01", "2024-07-01", "2024-12-30"].flat_map(first => series(first, 10))
  extra = [day("2025-03-13")]
  feed = [
    rows("Marked", mondays),
    rows("Marked", extra, "bonus"),
    rows("Unmarked", mondays),
    rows("Unmarked", extra, title: "Bonus: listener questions"),
  ]

  expect_report_of_rows("labels --on 2025-03-14", feed, """
    Show      Old label  Old next    New label                           New next
    Marked    Weekly     2025-03-21  Weekly on Mondays, between seasons  2025-06-30
    Unmarked  Weekly     2025-03-21  Weekly on Mondays, in season        2025-03-17

    """)
}

test "a bonus six days before a premiere doesn't bring the finale forward" with scenarios {
  mondays = ["2025-01-06", "2025-07-07", "2026-01-05"].flat_map(first => series(first, 8))
  extra = [day("2025-12-30")]
  feed = [
    rows("Marked", mondays),
    rows("Marked", extra, "bonus"),
    rows("Unmarked", mondays),
    rows("Unmarked", extra, "full"),
  ]

  expect_report_of_rows("labels --on 2026-02-17", feed, """
    Show      Old label  Old next    New label                           New next
    Marked    Weekly     2026-02-23  Weekly on Mondays, in season        2026-02-23
    Unmarked  Weekly     2026-02-23  Weekly on Mondays, between seasons  2026-06-22

    """)
}

test "a bonus day is still a question and an answer in the scores" with scenarios {
  feed = [
    rows("Extras", series("2026-01-05", 10)),
    rows("Extras", days_in(2026, "01-08 01-23 02-11 02-21 03-05"), "bonus"),
  ]

  expect_report_of_rows("score --on 2026-03-31", feed, """
    Show       Asked  Old right  Old wrong  New right  New wrong  Both  Old off  New off
    Extras        14          3          9          4          3     7      1.6      1.6
    All shows     14          3          9          4          3     7      1.6      1.6

    {score_key}

    """)
}
