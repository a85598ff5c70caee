// Feeds that are odd but readable, and then those that are refused.
import server/scenarios { run_command }
import ../calendar { days_in, series }
import ../main { expect_report_of_csv, refusal, rows, with_tool }

const weekly_tides = """
  Show   Old label  Old next    New label          New next
  Tides  Weekly     2026-02-16  Weekly on Mondays  2026-02-16

  """

test "an invisible space doesn't split a show or hide a column" with scenarios {
  input = [
    "show,published,title,type\u{a0}\n",
    rows("Tides", series("2026-01-05", 4), "full"),
    "\u{3000}Tides,2026-02-02\u{a0},Ep,full\n",
    "Tides\u{a0},2026-02-09,Ep,full\n",
    rows("Waves", days_in(2026, "01-05"), "trailer"),
    rows("Waves", series("2026-01-12", 5), "full"),
  ].join("")

  expect_report_of_csv("labels --on 2026-02-09", input, """
    Show   Old label  Old next    New label          New next
    Tides  Weekly     2026-02-16  Weekly on Mondays  2026-02-16
    Waves  Weekly     2026-02-16  Too few releases   -

    """)
}

test "two unused columns may have the same name" with scenarios {
  feed = series("2026-01-05", 6).map(release => "Tides,News,{calendar.date(release)},Ep,Science\n")
  input = "show,category,published,title,category\n{feed.join("")}"
  expect_report_of_csv("labels --on 2026-02-09", input, weekly_tides)
}

test "a timestamp needs no offset" with scenarios {
  input = """
    show,published,title
    Tides,2026-01-05 10:00:00,Ep
    Tides,2026-01-12T23:59:59,Ep
    Tides,2026-01-19T00:00:00.250,Ep
    Tides,2026-01-26,Ep
    Tides,2026-02-02T23:00:00-08:00,Ep
    Tides,2026-02-09 00:00:00,Ep
    """

  expect_report_of_csv("labels --on 2026-02-09", input, weekly_tides)
}

test "a show's name can't control the terminal" with scenarios {
  with_tool(() => {
    printed =
      run_command("labels --on 2026-01-05", input: "show,published,title\n\x1b[2J,2026-01-05,A")
    expect printed.stdout.contains("\u{fffd}[2J")
  })
}

test "bad input is refused" with scenarios {
  with_tool(() => {
    expect run_command("labels x") == refusal(2, `"x": no such file or folder`)
    expect run_command("score missing.csv --on 2026-02-09")
      == refusal(2, `"missing.csv": no such file or folder`)
    expect run_command("labels feeds.csv --on 2026-02-30").exit_code == 2
    expect run_command("labels", input: "show,title\n")
      == refusal(1, "line 1: no column is named published")
    expect run_command("labels", input: "show,published,title\nA,2026-01-05\n")
      == refusal(1, "a row has a different number of cells than the header, on line 2")
  })
}

test "an impossible time with no offset is refused with its line" with scenarios {
  input = "show,published,title\nTides,2026-01-05 10:00:00,Ep\nTides,2026-01-12 25:00:00,Ep\n"
  with_tool(() => {
    expect run_command("labels --on 2026-02-09", input: input)
      == refusal(1, "line 3: expected a date such as 2026-09-07 or 2026-09-07T06:00:00-04:00")
  })
}

test "white space is ignored inside a cell's quotes, and refused outside them" with scenarios {
  input = """
    show,published,title
    " Tides ",2026-01-05,One
    "Tides" ,2026-01-12,Two

    """

  with_tool(() => {
    expect run_command("labels --on 2026-02-09", input: input) == refusal(
      1,
      "there's text after a cell's closing quote, on line 3 (a quote inside a quoted cell has to be doubled)",
    )
  })
}

test "a used column can't be named twice, even in another spelling" with scenarios {
  input = "show,published,title, Title\nTides,2026-01-05,One,Two\n"
  with_tool(() => {
    expect run_command("labels --on 2026-02-09", input: input)
      == refusal(1, "two columns have the same name, on line 1")
  })
}

test "a stray Latin-1 byte or a bad header is refused with its own line" with scenarios {
  with_tool(() => {
    scenarios.write_file("latin1.csv", concat([
      "show,published,title\nA,2026-01-05,Caf",
      [u8(233)],
    ]))
    expect run_command("labels latin1.csv") == refusal(1, "line 2: the feeds aren't UTF-8")
    expect run_command("labels", input: "\n\nshow,title\n")
      == refusal(1, "line 3: no column is named published")
  })
}

// A ~ stands for a byte that isn't UTF-8.
table Fault        | line: Str                    | is_header: Bool {
  missing_column   | "show,title"                 | true
  repeated_column  | "show,published,title,Title" | true
  byte_in_header   | "show,published,title,~"     | true
  byte_in_row      | "A,2026-01-05,Caf~"          | false
  no_name          | ",2026-01-05,One"            | false
  bad_date         | "A,Monday,One"               | false
  too_few_cells    | "A,2026-01-05"               | false
  too_many_cells   | "A,2026-01-05,One,Two"       | false
  stray_quote      | `A,2026-01-05,12" vinyl`     | false
  text_after_quote | `A,2026-01-05,"One" and two` | false
}

test "every kind of fault is refused with its line, whatever comes before it" with scenarios {
  fault = each(Fault.all)
  var lines = List.filled(each(0, 2), "")
  if not fault.is_header {
    lines.push("show,published,title")
    lines.extend(["É,2026-01-05,One", "", `A,2026-01-05,"One`, `and two"`].first_items(each(0, 4)))
  }

  lines.push(fault.line)
  text = (lines + ["A,2026-01-12,Two"]).join(each("\n", "\r\n"))
  with_tool(() => {
    scenarios.write_file("bad.csv", text.bytes.replace("~", [u8(233)]))
    refused = run_command("labels bad.csv")
    expect refused.exit_code == 1 and refused.stdout == ""
    expect refused.stderr.cut_text("line ").1?.first_bytes(1) == "{lines.size}"
  })
}
