// Days and runs of days, as the plant counts them.
import time

// A day is counted from 1 January 1970, so that the arithmetic on it is plain.
pub type Day = Int

// A run of days, including both of its ends.
pub data Span { first: Day, last: Day } where first <= last

// How many days ahead shutdowns and demand can be entered.
pub const horizon = 730

// Gulf Standard Time, which has no daylight saving.
const utc_offset = 4h

pub fn day_at(now: Moment) -> Day { time.date(now + utc_offset).day_number() }

pub fn date_of(day: Day) -> time.Date { time.Date.from_day_number(day) }

pub fn Span.starting(first: Day, length: Int) -> Span {
  require length >= 1

  Span { first, last: first + length - 1 }
}

pub fn Span.length(self) -> Int { @last - @first + 1 }
pub fn Span.has(self, day: Day) -> Bool { @first <= day <= @last }
pub fn Span.covers(self, other: Span) -> Bool { @first <= other.first and other.last <= @last }
pub fn Span.overlaps(self, other: Span) -> Bool { @first <= other.last and other.first <= @last }

// The part that isn't before `day`, if there is any.
pub fn Span.since(self, day: Day) -> Span? {
  if @last < day { none } else { Span { first: max(@first, day), last: @last } }
}

pub fn Span.days(self) -> List<Day> {
  claim result == range_list(@first, @last + 1)
  claim result.size == @length()
  claim every i, day in result { day == @first + i }
  claim every day in @first..=@last { result[day - @first] == day }

  List.filled_by(@length(), i => @first + i)
}

// Joins days that follow one another. They have to be in order.
pub fn runs_of(days: [Day]) -> List<Span> {
  claim every day: Day {
    days.has(day) == any run in result { run.first <= day <= run.last }
  }

  var runs = List<Span>()
  for day in days {
    if runs.last()?.last == day - 1 {
      runs[runs.size - 1].last = day
    } else {
      runs.push(Span { first: day, last: day })
    }
  }

  runs
}
