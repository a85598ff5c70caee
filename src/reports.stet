// The tables that the commands print.
import time { Date }
import unicode { Align }
import ./calendar { Day }
import ./scoring { Score, Trial }
import ./shows { Show }
import ./versions

pub fn labels(shows: [Show], today: Day) -> Text {
  // The table has a row for each show that has posted, in order, and it's all that's printed.
  claim before unicode.format_table(rows, _) {
    rows.size > 0
      and rows[1..].map(row => row.first())
        == shows.filter(show => show.has_posted_by(today)).map(show => some(show.name))
  }

  claim before unicode.format_table(rows, _) {
    every i in 1..rows.size {
      any label_row(_, day) returned row { day == today and row == rows[i] }
    }
  }

  claim if succeeds {
    last unicode.format_table returned printed and printed == result
  }

  var rows: List<List<Text>> = [["Show", "Old label", "Old next", "New label", "New next"]]
  for show in shows {
    if show.has_posted_by(today) { rows.push(label_row(show, today)) }
  }

  unicode.format_table(rows, [])
}

fn label_row(show: Show, today: Day) -> List<Text> {
  // Both versions are asked about this show's history on this day, and about nothing else.
  claim before versions.predict(known) {
    last Show.histories(show, today) returned found and found == known
  }

  // Each label is printed beside its own version's date.
  claim if succeeds {
    last versions.predict returned both
      and result.size == 5
      and result[0] == show.name
      and result[1] == both.by_old.label
      and shows_day(result[2], both.by_old.next_day)
      and result[3] == both.by_new.label
      and shows_day(result[4], both.by_new.next_day)
  }

  both = versions.predict(show.histories(today))
  [
    show.name,
    both.by_old.label,
    date_cell(both.by_old.next_day),
    both.by_new.label,
    date_cell(both.by_new.next_day),
  ]
}

spec fn shows_day(cell: Str, day: Day?) -> Bool {
  if day is some(known) {
    Date.parse(cell) is some(date) and date.day_number() == known
  } else {
    cell == "-"
  }
}

fn date_cell(day: Day?) -> Text {
  if day is some(known) { "{calendar.date(known)}" } else { "-" }
}

const score_key = """
  Asked: release days that had a later one to predict. Right: named the very day.
  Both: times that both versions named a day. Off: the average miss on those, in days.
  """

pub fn scores(shows: [Show], today: Day) -> Text {
  // Only a show's history on that day is replayed.
  claim before scoring.replay(known) {
    last Show.histories(_, today) returned found and found == known
  }

  var rows: List<List<Text>> = [
    [
      "Show", "Asked", "Old right", "Old wrong", "New right", "New wrong", "Both", "Old off",
      "New off",
    ],
  ]

  var all_trials = List<Trial>()
  for show in shows {
    if not show.has_posted_by(today) { continue }
    trials = scoring.replay(show.histories(today))
    rows.push(score_row(show.name, scoring.score(trials)))
    all_trials.append(trials)
  }

  rows.push(score_row("All shows", scoring.score(all_trials)))
  alignments =
    List.filled_by(rows[0].size, column => if column == 0 { Align.left } else { Align.right })
  "{unicode.format_table(rows, alignments)}\n{score_key}\n"
}

fn score_row(name: Str, score: Score) -> List<Text> {
  [
    name,
    "{score.asked}",
    "{score.old_tally.right}",
    "{score.old_tally.wrong}",
    "{score.new_tally.right}",
    "{score.new_tally.wrong}",
    "{score.both_answered}",
    average_cell(score.old_days_off, score.both_answered),
    average_cell(score.new_days_off, score.both_answered),
  ]
}

fn average_cell(total: Int, count: Int) -> Text {
  if count == 0 { "-" } else { (F64(total) / F64(count)).to_fixed(1) }
}
