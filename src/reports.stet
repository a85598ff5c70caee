// The tables that the commands print.
import unicode
import ./calendar { Day }
import ./feeds { Show }
import ./versions

pub fn labels(shows: [Show], today: Day) -> Text {
  var rows: List<List<Text>> = [["Show", "Old label", "Old next", "New label", "New next"]]
  for show in shows {
    if not show.has_posted_by(today) { continue }
    both = versions.predict(show.history(today))
    rows.push([
      show.name,
      both.by_old.label,
      date_cell(both.by_old.next_day),
      both.by_new.label,
      date_cell(both.by_new.next_day),
    ])
  }

  unicode.format_table(rows, [])
}

fn date_cell(day: Day?) -> Text {
  if day is some(known) { "{calendar.date(known)}" } else { "-" }
}
