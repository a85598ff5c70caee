// The tables that the commands print.
import unicode { Align }
import ./calendar { Day }
import ./feeds { Show }
import ./scoring { Score, Trial }
import ./versions

pub fn labels(shows: [Show], today: Day) -> Text {
  var rows: List<List<Text>> = [["Show", "Old label", "Old next", "New label", "New next"]]
  for show in shows {
    if not show.has_posted_by(today) { continue }
    both = versions.predict(show.history(today))
    rows.push([
      show.name,
      both.by_old.label,
      date_cell(both.by_old.next_day),
      both.by_new.label,
      date_cell(both.by_new.next_day),
    ])
  }

  unicode.format_table(rows, [])
}

fn date_cell(day: Day?) -> Text {
  if day is some(known) { "{calendar.date(known)}" } else { "-" }
}

const score_key = """
  Asked: release days that had a later one to predict. Right: named the very day.
  Both: times that both versions named a day. Off: the average miss on those, in days.
  """

pub fn scores(shows: [Show], today: Day) -> Text {
  var rows: List<List<Text>> = [
    [
      "Show", "Asked", "Old right", "Old wrong", "New right", "New wrong", "Both", "Old off",
      "New off",
    ],
  ]

  var all_trials = List<Trial>()
  for show in shows {
    if not show.has_posted_by(today) { continue }
    trials = scoring.replay(show.history(today))
    rows.push(score_row(show.name, scoring.score(trials)))
    all_trials.append(trials)
  }

  rows.push(score_row("All shows", scoring.score(all_trials)))
  alignments =
    List.filled_by(rows[0].size, column => if column == 0 { Align.left } else { Align.right })
  "{unicode.format_table(rows, alignments)}\n{score_key}\n"
}

fn score_row(name: Str, score: Score) -> List<Text> {
  [
    name,
    "{score.asked}",
    "{score.old_tally.right}",
    "{score.old_tally.wrong}",
    "{score.new_tally.right}",
    "{score.new_tally.wrong}",
    "{score.both_answered}",
    average_cell(score.old_days_off, score.both_answered),
    average_cell(score.new_days_off, score.both_answered),
  ]
}

fn average_cell(total: Int, count: Int) -> Text {
  if count == 0 { "-" } else { (F64(total) / F64(count)).to_fixed(1) }
}
