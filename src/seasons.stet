// A season is a run of release days with no break in it.
import ./calendar { Day }
import ./patterns { Pattern }

pub type Season = List<Day> where it.size > 0

pub fn split(days: [Day], pattern: Pattern) -> List<Season> {
  var seasons = List<Season>(), start = 0
  for end in 1..=days.size {
    if end == days.size or days[end] - days[end - 1] >= pattern.shortest_break() {
      seasons.push(copy days[start..end])
      start = end
    }
  }

  seasons
}
