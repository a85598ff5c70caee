// Reads and writes a directory's feeds as CSV, which has a row for each episode.
import csv
import time { Date, TimeOfDay, Timestamp }
import unicode
import ./calendar { Day }
import ./shows { Episode, Show }

const column_names: List<Text> = ["show", "published", "title", "type"]

// The positions of the columns that are used, and how many there are in all.
data Columns { show: Size, published: Size, title: Size, episode_type: Size?, count: Size }

pub data BadRow { line: Size, problem: Text }

BadRow is Shown {
  fn text(self) -> Text { "line {@line}: {@problem}" }
}

// Returns the shows in order of name.
pub fn parse(bytes: [u8]) -> List<Show> {
  // A named reader would refuse a repeated name, even that of an unused column.
  var reader = csv.reader(as_text(bytes), ',')
  columns = read_header(edit reader)

  var shows = Map<Text, Show>()
  while next_row(edit reader, columns.count) {
    name = trimmed_cell(reader, columns.show)
    if name.is_empty() {
      fail BadRow { line: reader.line, problem: "the show has no name" }
    }

    day = published_day(trimmed_cell(reader, columns.published)) else fail BadRow {
      line: reader.line,
      problem: "expected a date such as 2026-09-07 or 2026-09-07T06:00:00-04:00",
    }

    edit show = shows.get_or_insert_by(name, () => Show { name, episodes: [] })
    show.episodes.push(Episode {
      day,
      title: trimmed_cell(reader, columns.title),
      episode_type: if columns.episode_type is some(column) {
        trimmed_cell(reader, column)
      } else {
        ""
      },
    })
  }

  shows.values().sorted_by(show => show.name[..])
}

fn as_text(bytes: [u8]) -> Str {
  if bytes.utf8() is some(text) { return text }

  offset = bytes.find_invalid_utf8() else panic("some byte isn't UTF-8")
  line = 1 + bytes[..offset].count(byte => byte == '\n')
  fail BadRow { line, problem: "the feeds aren't UTF-8" }
}

fn read_header(edit reader: csv.Reader) -> Columns {
  headings: List<Text> = if reader.next() { reader.row } else { [] }
  names = headings.map(heading => unicode.trim(heading).lower_ascii())
  if column_names.any(used => names.count(name => name == used) > 1) {
    fail csv.ParseError { line: reader.line, kind: :duplicate_column }
  }

  Columns {
    show: required_column(names, "show", reader.line),
    published: required_column(names, "published", reader.line),
    title: required_column(names, "title", reader.line),
    episode_type: names.find("type"),
    count: names.size,
  }
}

fn required_column(names: [Text], name: Str, line: Size) -> Size {
  names.find(name) else fail BadRow { line, problem: "no column is named {name}" }
}

// Returns false if no rows are left.
fn next_row(edit reader: csv.Reader, cell_count: Size) -> Bool {
  // A row that's too long is refused before the rest of its cells can fill memory.
  reader.max_cells = cell_count
  has_row = reader.next() catch csv.ParseError { line, kind: :too_many_cells } {
    fail csv.ParseError { line, kind: :wrong_cell_count }
  }

  if has_row and reader.row.size < cell_count {
    fail csv.ParseError { line: reader.line, kind: :wrong_cell_count }
  }

  has_row
}

fn trimmed_cell(reader: csv.Reader, column: Size) -> Str { unicode.trim(reader.row[column]) }

// This is the date as written and not the one in UTC, where a Monday evening may be a Tuesday.
fn published_day(text: Str) -> Day? {
  claim if result is some(day) { text.starts_with("{calendar.date(day)}") }

  date = try Date.parse(text.first_bytes(10))
  if text.size > 10 and not is_timestamp(text) and not is_local_timestamp(text) { return none }
  date.day_number()
}

fn is_timestamp(text: Str) -> Bool {
  // On the calendar's first or last day, the time in UTC may be outside it.
  _ = Timestamp.parse(text) catch problem { return problem is :too_large }
  true
}

// Returns whether adding some offset would make this a timestamp. Only a leap second cares which,
// and it has to be in UTC's last minute of a day, so just the offsets that put it there are tried.
fn is_local_timestamp(text: Str) -> Bool {
  hour_and_minute = text.slice(11, 16) else return false
  written = TimeOfDay.parse(hour_and_minute) else return false
  ahead = 60 * written.hour + written.minute + 1
  is_timestamp("{text}-{offset_text(24 * 60 - ahead)}")
    or is_timestamp("{text}+{offset_text(ahead)}")
}

fn offset_text(minutes: Int) -> Text { "{(minutes / 60).zero_pad(2)}:{(minutes % 60).zero_pad(2)}" }

pub fn to_csv(shows: [Show]) -> Text {
  var writer = csv.Writer.for_programs(',', line_ending: :lf)
  writer.write_row(column_names)
  for show in shows {
    for episode in show.episodes {
      writer.write_row([
        show.name,
        "{calendar.date(episode.day)}",
        episode.title,
        episode.episode_type,
      ])
    }
  }

  writer.take_text()
}
