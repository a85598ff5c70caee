import random
import ./calendar { day }

const header = "show,published,title\n"

test "rows are grouped by show, and columns are found by name" {
  shows = parse("""
    title,type,show,published,length
    "One, two",full,Tides,2026-01-12,31
    Pilot,, Birds ,2026-01-06,20
    ,trailer,Tides,2026-01-05,1
    """)

  expect shows == [
    Show { name: "Birds", episodes: [Episode { day: day("2026-01-06"), title: "Pilot" }] },
    Show {
      name: "Tides",
      episodes: [
        Episode { day: day("2026-01-12"), title: "One, two", episode_type: "full" },
        Episode { day: day("2026-01-05"), title: "", episode_type: "trailer" },
      ],
    },
  ]
}

test "names are told apart exactly, but for spaces around them, and listed in byte order" {
  rows = ["É", "a", "Z ", "A", " Z"].map(name => "{name},2026-01-05,One\n")
  expect parse("{header}{rows.join("")}").map(show => (show.name, show.episodes.size))
    == [("A", 1), ("Z", 2), ("a", 1), ("É", 1)]
}

test "a bad row's line counts the line breaks inside earlier cells" {
  expect parse("{header}A,2026-01-05,\"One\nand two\"\nA,Monday,Three\n") fails BadRow {
    line: 4,
    ..,
  }
}

test "an episode's day is the publisher's, whatever the day in UTC" {
  time_of_day = each("", "T23:30:00-08:00", "T00:15:00+13:00", "T12:00:00.5Z")
  expect published_day("2026-01-05{time_of_day}") == day("2026-01-05")
}

test "the calendar's first and last days are read, even if UTC's day is outside it" {
  expect published_day("0000-01-01T00:00:00+01:00") == calendar.first_day
  expect published_day("9999-12-31T23:59:59-05:00") == calendar.last_day
  expect published_day("9999-12-31T25:59:59-05:00") is none
}

test "a timestamp is read without an offset exactly when it would be with some offset" {
  date = each("2026-01-05", "2026-02-30", "2026-06-30", "2026-07-01", "0000-01-01", "9999-12-31")
  minute = each("00:00", "05:29", "23:58", "23:59", "24:00", "10:60", "1:00", "10:0é")
  second = each("", ":00", ":59.", ":59.1234567891", ":60", ":60.5", ":61", ":00+", ":00 ")
  text = "{date}{each("T", "t", " ", "_")}{minute}{second}"
  is_possible = ["+", "-"].any(sign => {
    List
      .filled_by(24 * 60, offset => "{sign}{(offset / 60).zero_pad(2)}:{(offset % 60).zero_pad(2)}")
      .any(offset => published_day("{text}{offset}") is not none)
  })

  expect published_day(text) == if is_possible { day(date) } else { none }
}

test "a bad date is refused with its line" {
  published = each("Monday", "2026-02-30", "2026-1-5", "2026-01-05T25:00:00Z", "2026-01-05x")
  expect parse("{header}A,2026-01-05,One\nA,{published},Two\n") fails BadRow { line: 3, .. }
}

expect parse(header) == []
expect parse("") fails BadRow { line: 1, .. }
expect parse("show,title\n") fails BadRow { line: 1, problem: "no column is named published" }
expect parse("{header} ,2026-01-05,One\n") fails BadRow { line: 2, .. }
expect parse("{header}A,2026-01-05\n") fails csv.ParseError { line: 2, .. }

test "damaged input is read or refused, and never panics" (position: u16, new_byte: u8?) {
  var input = copy "show,published,title,type\nA,2026-01-05T06:00:00Z,\"é, b\",full\n".bytes
  index = Int(position) % input.size
  if new_byte is some(byte) { input[index] = byte } else { input.truncate(index) }
  _ = parse(input) catch _ { [] }
  _ = parse(input.utf8_lossy()) catch _ { [] }
}

test "a column named Type still marks a trailer" {
  shows = parse("show,published,title,Type\nTides,2026-01-05,Introducing Tides,trailer\n")
  expect shows[0].histories(day("2026-01-05")).all.days == []
}

test "a header may have spaces after its commas, as a row may" {
  expect parse("show, published, title\nTides, 2026-01-05, One\n")
    == parse("{header}Tides,2026-01-05,One\n")
}

table Padding | text: Str {
  nothing     | ""
  space       | " "
  tab         | "\t"
  no_break    | "\u{a0}"
}

data Spelling { before: Padding, capitals: u16, after: Padding }

fn Spelling.write(self, name: Str) -> Text {
  letters = List.filled_by(name.size, index => {
    letter = name[index..index + 1]
    if ((@capitals >> index) & 1) == 1 { letter.upper_ascii() } else { "{letter}" }
  })

  "{@before.text}{letters.join("")}{@after.text}"
}

test "each column is read, wherever it is and however its name is written" (
  spellings: [Spelling; 4],
  seed: Int,
) {
  var rng = random.new(seed)
  var columns: List<(Text, Text)> = [
    (spellings[0].write("show"), "Tides"),
    (spellings[1].write("published"), "2026-01-05"),
    (spellings[2].write("title"), "One"),
    (spellings[3].write("type"), "trailer"),

    // Columns that aren't used may differ by as little as they like.
    ("id", "1"),
    ("ID", "2"),
  ]

  rng.shuffle(edit columns)
  names = columns.map(((name, _)) => name).join(",")
  cells = columns.map(((_, cell)) => cell).join(",")
  episode = Episode { day: day("2026-01-05"), title: "One", episode_type: "trailer" }
  expect parse("{names}\n{cells}\n") == [Show { name: "Tides", episodes: [episode] }]
}

test "a header that names a column twice is refused" (spelling: Spelling) {
  repeated = spelling.write(each("show", "published", "title", "type"))
  expect parse(
    "show,published,title,type,{repeated}\nTides,2026-01-05,One,full,trailer\n"
  ) fails csv.ParseError { line: 1, kind: :duplicate_column }
}

// These are all the characters that Unicode calls White_Space.
const white_space = "\t\n\u{b}\u{c}\r \u{85}\u{a0}\u{1680}\u{2000}\u{2001}\u{2002}\u{2003}\u{2004}"
  + "\u{2005}\u{2006}\u{2007}\u{2008}\u{2009}\u{200a}\u{2028}\u{2029}\u{202f}\u{205f}\u{3000}"

const small_feed: List<List<Text>> = [
  ["show", "published", "title", "type"],
  ["High Tides", "2026-01-05", "One", "trailer"],
  ["High Tides", "2026-01-12T06:00:00Z", "Two", ""],
]

fn parse_cells(rows: [List<Text>]) -> List<Show> {
  var writer = csv.Writer.for_programs(',')
  for row in rows { writer.write_row(row) }
  parse(writer.take_text())
}

test "no white space around a heading or a cell changes what's read" {
  space = each(white_space.char_list())
  for row, cells in small_feed {
    for column, cell in cells {
      for padded in ["{space}{cell}", "{cell}{space}", " {space} {cell} {space} "] {
        var feed = copy small_feed
        feed[row][column] = padded
        expect parse_cells(feed) == parse_cells(small_feed)
      }
    }
  }
}

test "a name that's only white space is no name, and a space inside one is kept" {
  space = each(white_space.char_list())
  expect parse("{header}\"{space}\",2026-01-05,One\n") fails BadRow {
    line: 2,
    problem: "the show has no name",
  }

  expect parse("{header}\"A{space}B\",2026-01-05,One\n")[0].name == "A{space}B"
}

table Unused | heading: Str {
  category   | "category"
  padded     | " category"
  unnamed    | ""
  blank      | "\u{a0}"
  near_miss  | "episode_type"
  two_lines  | "show\nnotes"
}

test "unused columns change nothing, wherever they are and however often they're repeated" (
  added: List<(Unused, u8, Text)>,
) {
  used = each(3, 4)
  plain = small_feed.map(row => copy row[..used])
  var feed = copy plain
  for (unused, place, cell) in added {
    for index, edit row in feed {
      row.insert(Int(place) % (row.size + 1), if index == 0 { "{unused.heading}" } else { cell })
    }
  }

  expect parse_cells(feed) == parse_cells(plain)
}
