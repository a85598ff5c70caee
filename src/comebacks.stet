// A weekly show that comes back from a break on its usual day keeps its pattern.
import ./calendar { Day, Weekday }

// The positions of three releases on a show's usual day, and of its return on that day.
pub spec data Comeback { usual: Weekday, first: Int, second: Int, last: Int, back: Int }

pub spec fn Comeback.is_in(self, days: [Day]) -> Bool {
  0 <= @first < @second < @last < @back < days.size
    and calendar.weekday(days[@first]) == @usual
    and calendar.weekday(days[@second]) == @usual
    and calendar.weekday(days[@last]) == @usual
    and calendar.weekday(days[@back]) == @usual
    and days[@second] - days[@first] < 28
    and days[@last] - days[@second] < 28
    and days[@back] - days[@last] >= 28
    and @back - @last - 1 <= 2
    and (every i in @last + 1..@back { calendar.weekday(days[i]) != @usual })
    and (every i in @back + 1..days.size { days[i] - days[i - 1] == 7 })
}
