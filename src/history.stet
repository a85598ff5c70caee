// What was known of a show's releases on one day. Both versions predict from a History and nothing
// else, so its claims are what keeps later episodes out of a prediction.
import ./calendar { Day }

pub type History { pub readonly today: Day, pub readonly days: List<Day> }
  claim every day in @days { day <= @today }
  // The days are in order, and each is there once, however many episodes it had.
  claim every i in 1..@days.size { @days[i - 1] < @days[i] }

// `posted` has the day of each episode, in any order.
pub fn History.new(posted: [Day], today: Day) -> History {
  claim result.today == today
  claim every day: Day { result.days.has(day) == (posted.has(day) and day <= today) }

  var days = posted.filter(day => day <= today)
  days.sort()
  days.dedup()
  History { today, days }
}

// Returns the history as it stood at the end of an earlier day.
pub fn History.rewound_to(self, earlier: Day) -> History {
  require earlier <= @today

  claim result.today == earlier
  claim every day: Day { result.days.has(day) == (@days.has(day) and day <= earlier) }

  History { today: earlier, days: @days.filter(day => day <= earlier) }
}

// Adding or removing later episodes, repeating a day or reordering a feed changes nothing.
pub proof fn only_the_days_so_far_matter(posted: [Day], other: [Day], today: Day) {
  require every day: Day {
    if day <= today { posted.has(day) == other.has(day) }
  }

  claim History(posted, today) == History(other, today)
}

// One show on one day. The old version and the questions in a replay go by `all` of its release
// days, and the new version by those that had a `regular` episode, which is any but a bonus.
pub type Histories { pub readonly all: History, pub readonly regular: History }
  claim @regular.today == @all.today
  claim every day in @regular.days { @all.days.has(day) }

pub fn Histories.new(regular: [Day], bonuses: [Day], today: Day) -> Histories {
  claim result.all.today == today
  claim every day: Day {
    result.regular.days.has(day) == (regular.has(day) and day <= today)
  }

  claim every day: Day {
    result.all.days.has(day) == ((regular.has(day) or bonuses.has(day)) and day <= today)
  }

  Histories { all: History(regular + bonuses, today), regular: History(regular, today) }
}

pub fn Histories.rewound_to(self, earlier: Day) -> Histories {
  require earlier <= @all.today

  Histories { all: @all.rewound_to(earlier), regular: @regular.rewound_to(earlier) }
}
