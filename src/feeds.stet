// Reads and writes a directory's feeds as CSV, which has a row for each episode.
import csv
import time { Date, Timestamp }
import ./calendar { Day }
import ./history { History }
import ./old_version { OldVersion }

pub data Episode { day: Day, title: Text, episode_type: Text = "" }
pub data Show { name: Text, episodes: List<Episode> }

data Row { show: Text, published: Text, title: Text, episode_type: Text = "" }
Row is csv.Csv { episode_type as "type" }

pub data BadRow { line: Size, problem: Text }

BadRow is Shown {
  fn text(self) -> Text { "line {@line}: {@problem}" }
}

// Returns the shows in order of name.
pub fn parse(text: Str) -> List<Show> {
  var reader = csv.named_reader(text, ',')
  for column in ["show", "published", "title"] {
    if not reader.names.has(column) {
      fail BadRow { line: 1, problem: "no column is named {column}" }
    }
  }

  var shows = Map<Text, Show>()
  while reader.next() {
    row = reader.decode<Row>(csv.RecordOptions { allow_missing: ["type"], trim_cells: true })
    if row.show.is_empty() {
      fail BadRow { line: reader.line, problem: "the show has no name" }
    }

    day = published_day(row.published) else fail BadRow {
      line: reader.line,
      problem: "expected a date such as 2026-09-07 or 2026-09-07T06:00:00-04:00",
    }

    edit show = shows.get_or_insert_by(row.show, () => Show { name: row.show, episodes: [] })
    show.episodes.push(Episode { day, title: row.title, episode_type: row.episode_type })
  }

  shows.values().sorted_by(show => show.name[..])
}

// This is the date as written and not the one in UTC, where a Monday evening may be a Tuesday.
fn published_day(text: Str) -> Day? {
  date = try Date.parse(text.first_bytes(10))
  if text.size > 10 and time.parse(text) is none { return none }
  date.day_number()
}

pub fn to_csv(shows: [Show]) -> Text {
  var writer = csv.Writer.for_programs(',', line_ending: :lf)
  writer.write_header<Row>()
  for show in shows {
    for episode in show.episodes {
      writer.write_row([
        show.name,
        "{calendar.date(episode.day)}",
        episode.title,
        episode.episode_type,
      ])
    }
  }

  writer.take_text()
}

// Returns what was known of the show on that day, without its trailers.
pub fn Show.history(self, today: Day) -> History {
  claim if succeeds { result.today == today }
  claim if succeeds {
    every day in result.days { @episodes.any(episode => episode.day == day) }
  }

  claim before OldVersion.is_trailer(title, _) {
    @episodes.any(episode => episode.title == title and episode.day <= today)
  }

  var posted = List<Day>()
  for episode in @episodes {
    if episode.day > today { continue }
    if not OldVersion.is_trailer(episode.title, episode.episode_type) { posted.push(episode.day) }
  }

  History(posted, today)
}

// Until a show posts something, the directory hasn't heard of it.
pub fn Show.has_posted_by(self, today: Day) -> Bool {
  @episodes.any(episode => episode.day <= today)
}
