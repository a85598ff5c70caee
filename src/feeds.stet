// Reads and writes a directory's feeds as CSV, which has a row for each episode.
import csv
import time { Date, TimeOfDay, Timestamp }
import unicode
import ./calendar { Day }
import ./history { Histories, History }
import ./old_version { OldVersion }

pub data Episode { day: Day, title: Text, episode_type: Text = "" }
pub data Show { name: Text, episodes: List<Episode> }

const column_names: List<Text> = ["show", "published", "title", "type"]

// The positions of the columns that are used, and how many there are in all.
data Columns { show: Size, published: Size, title: Size, episode_type: Size?, count: Size }

pub data BadRow { line: Size, problem: Text }

BadRow is Shown {
  fn text(self) -> Text { "line {@line}: {@problem}" }
}

// Returns the shows in order of name.
pub fn parse(bytes: [u8]) -> List<Show> {
  // A named reader would refuse a repeated name, even that of an unused column.
  var reader = csv.reader(as_text(bytes), ',')
  columns = read_header(edit reader)

  var shows = Map<Text, Show>()
  while next_row(edit reader, columns.count) {
    name = trimmed_cell(reader, columns.show)
    if name.is_empty() {
      fail BadRow { line: reader.line, problem: "the show has no name" }
    }

    day = published_day(trimmed_cell(reader, columns.published)) else fail BadRow {
      line: reader.line,
      problem: "expected a date such as 2026-09-07 or 2026-09-07T06:00:00-04:00",
    }

    edit show = shows.get_or_insert_by(name, () => Show { name, episodes: [] })
    show.episodes.push(Episode {
      day,
      title: trimmed_cell(reader, columns.title),
      episode_type: if columns.episode_type is some(column) {
        trimmed_cell(reader, column)
      } else {
        ""
      },
    })
  }

  shows.values().sorted_by(show => show.name[..])
}

fn as_text(bytes: [u8]) -> Str {
  if bytes.utf8() is some(text) { return text }

  offset = bytes.find_invalid_utf8() else panic("some byte isn't UTF-8")
  line = 1 + bytes[..offset].count(byte => byte == '\n')
  fail BadRow { line, problem: "the feeds aren't UTF-8" }
}

fn read_header(edit reader: csv.Reader) -> Columns {
  headings: List<Text> = if reader.next() { reader.row } else { [] }
  names = headings.map(heading => unicode.trim(heading).lower_ascii())
  if column_names.any(used => names.count(name => name == used) > 1) {
    fail csv.ParseError { line: reader.line, kind: :duplicate_column }
  }

  Columns {
    show: required_column(names, "show", reader.line),
    published: required_column(names, "published", reader.line),
    title: required_column(names, "title", reader.line),
    episode_type: names.find("type"),
    count: names.size,
  }
}

fn required_column(names: [Text], name: Str, line: Size) -> Size {
  names.find(name) else fail BadRow { line, problem: "no column is named {name}" }
}

// Returns false if no rows are left.
fn next_row(edit reader: csv.Reader, cell_count: Size) -> Bool {
  // A row that's too long is refused before the rest of its cells can fill memory.
  reader.max_cells = cell_count
  has_row = reader.next() catch csv.ParseError { line, kind: :too_many_cells } {
    fail csv.ParseError { line, kind: :wrong_cell_count }
  }

  if has_row and reader.row.size < cell_count {
    fail csv.ParseError { line: reader.line, kind: :wrong_cell_count }
  }

  has_row
}

fn trimmed_cell(reader: csv.Reader, column: Size) -> Str { unicode.trim(reader.row[column]) }

// This is the date as written and not the one in UTC, where a Monday evening may be a Tuesday.
fn published_day(text: Str) -> Day? {
  claim if result is some(day) { text.starts_with("{calendar.date(day)}") }

  date = try Date.parse(text.first_bytes(10))
  if text.size > 10 and not is_timestamp(text) and not is_local_timestamp(text) { return none }
  date.day_number()
}

fn is_timestamp(text: Str) -> Bool {
  // On the calendar's first or last day, the time in UTC may be outside it.
  _ = Timestamp.parse(text) catch problem { return problem is :too_large }
  true
}

// Returns whether adding some offset would make this a timestamp. Only a leap second cares which,
// and it has to be in UTC's last minute of a day, so just the offsets that put it there are tried.
fn is_local_timestamp(text: Str) -> Bool {
  hour_and_minute = text.slice(11, 16) else return false
  written = TimeOfDay.parse(hour_and_minute) else return false
  ahead = 60 * written.hour + written.minute + 1
  is_timestamp("{text}-{offset_text(24 * 60 - ahead)}")
    or is_timestamp("{text}+{offset_text(ahead)}")
}

fn offset_text(minutes: Int) -> Text { "{(minutes / 60).zero_pad(2)}:{(minutes % 60).zero_pad(2)}" }

pub fn to_csv(shows: [Show]) -> Text {
  var writer = csv.Writer.for_programs(',', line_ending: :lf)
  writer.write_row(column_names)
  for show in shows {
    for episode in show.episodes {
      writer.write_row([
        show.name,
        "{calendar.date(episode.day)}",
        episode.title,
        episode.episode_type,
      ])
    }
  }

  writer.take_text()
}

// Only the type makes a bonus, never the title.
fn Episode.is_bonus(self) -> Bool { unicode.trim(@episode_type).equals_no_case_ascii("bonus") }

// Returns what was known of the show on that day, without its trailers.
pub fn Show.histories(self, today: Day) -> Histories {
  claim if succeeds { result.all.today == today }

  // A trailer never counts as a release, and nothing else that was posted by then is left out.
  claim if succeeds {
    every day in result.all.days {
      any episode in @episodes {
        episode.day == day
          and OldVersion.is_trailer(episode.title, episode.episode_type) returned false
      }
    }
  }

  claim if succeeds {
    every episode in @episodes {
      episode.day > today
        or result.all.days.has(episode.day)
        or OldVersion.is_trailer(episode.title, episode.episode_type) returned true
    }
  }

  // A day is regular exactly when it had an episode that was neither a trailer nor a bonus.
  claim if succeeds {
    every day in result.regular.days {
      any episode in @episodes {
        episode.day == day
          and not episode.is_bonus()
          and OldVersion.is_trailer(episode.title, episode.episode_type) returned false
      }
    }
  }

  claim if succeeds {
    every episode in @episodes {
      episode.day > today
        or episode.is_bonus()
        or result.regular.days.has(episode.day)
        or OldVersion.is_trailer(episode.title, episode.episode_type) returned true
    }
  }

  // The four claims above, in the form that the proofs below need.
  claim if succeeds {
    every trailers: List<Trailer> {
      if filter_agrees_with(trailers) {
        @has_history(result.all, trailers) and @has_regular_history(result.regular, trailers)
      }
    }
  }

  // A failure of the filter is never taken for an answer.
  claim fails == OldVersion.is_trailer failed _

  // The filter is only asked about episodes that had been posted.
  claim before OldVersion.is_trailer(title, episode_type) {
    @episodes.any(
      episode => episode.title == title
        and episode.episode_type == episode_type
        and episode.day <= today
    )
  }

  var regular = List<Day>(), bonuses = List<Day>()
  for at, episode in @episodes {
    invariant every seen in @episodes[..at] {
      seen.day > today
        or regular.has(seen.day)
        or (seen.is_bonus() and bonuses.has(seen.day))
        or OldVersion.is_trailer(seen.title, seen.episode_type) returned true
    }

    if episode.day > today { continue }
    if OldVersion.is_trailer(episode.title, episode.episode_type) { continue }
    if episode.is_bonus() { bonuses.push(episode.day) } else { regular.push(episode.day) }
  }

  Histories(regular, bonuses, today)
}

// A list of these stands for a filter whose answer depends on nothing but the title and the type.
data Trailer { title: Text, episode_type: Text }

spec fn is_among(trailers: [Trailer], title: Str, episode_type: Str) -> Bool {
  any trailer in trailers {
    trailer.title == title and trailer.episode_type == episode_type
  }
}

spec fn filter_agrees_with(trailers: [Trailer]) -> Bool {
  every OldVersion.is_trailer(title, episode_type) returned answer {
    answer == is_among(trailers, title, episode_type)
  }
}

spec fn Show.has_history(self, known: History, trailers: [Trailer]) -> Bool {
  every day: Day {
    known.days.has(day) == (day <= known.today and @released_on(day, trailers))
  }
}

spec fn Show.released_on(self, day: Day, trailers: [Trailer]) -> Bool {
  any episode in @episodes {
    episode.day == day and not is_among(trailers, episode.title, episode.episode_type)
  }
}

spec fn Show.has_regular_history(self, known: History, trailers: [Trailer]) -> Bool {
  every day: Day {
    known.days.has(day) == (day <= known.today and @released_regular_on(day, trailers))
  }
}

spec fn Show.released_regular_on(self, day: Day, trailers: [Trailer]) -> Bool {
  any episode in @episodes {
    episode.day == day
      and not episode.is_bonus()
      and not is_among(trailers, episode.title, episode.episode_type)
  }
}

// Adding or removing later rows, repeating a row or reordering a feed doesn't change a history.
pub proof fn only_the_episodes_so_far_matter(
  show: Show,
  other: Show,
  known: History,
  other_known: History,
  trailers: [Trailer],
) {
  require known.today == other_known.today
  require show.has_history(known, trailers) and other.has_history(other_known, trailers)
  require every episode in show.episodes {
    episode.day > known.today or other.episodes.has(episode)
  }

  require every episode in other.episodes {
    episode.day > known.today or show.episodes.has(episode)
  }

  claim known == other_known

  same_members_sorted(known.days, other_known.days, (a, b) => a < b)
}

// Nor does any of that change the history that the new version gets, and neither does adding or
// removing a bonus.
pub proof fn only_the_regular_episodes_matter(
  show: Show,
  other: Show,
  known: History,
  other_known: History,
  trailers: [Trailer],
) {
  require known.today == other_known.today
  require show.has_regular_history(known, trailers)
  require other.has_regular_history(other_known, trailers)
  require every episode in show.episodes {
    episode.day > known.today or episode.is_bonus() or other.episodes.has(episode)
  }

  require every episode in other.episodes {
    episode.day > known.today or episode.is_bonus() or show.episodes.has(episode)
  }

  claim known == other_known

  same_members_sorted(known.days, other_known.days, (a, b) => a < b)
}

// Until a show posts something, the directory hasn't heard of it.
pub fn Show.has_posted_by(self, today: Day) -> Bool {
  @episodes.any(episode => episode.day <= today)
}
