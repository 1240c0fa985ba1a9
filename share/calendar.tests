// Tests name their days by March 2027, in which every scene starts. Day 32 is 1 April.
pub fn march(day: Int) -> Day { 20_877 + day }

pub fn march_days(first: Int, last: Int) -> Span { Span { first: march(first), last: march(last) } }

expect "{date_of(march(1))}" == "2027-03-01"

test "the plant's day begins at 20:00 UTC" {
  midnight_utc = date_of(march(1)).start_of_day()
  expect day_at(midnight_utc + 20h - 1s) == march(1)
  expect day_at(midnight_utc + 20h) == march(2)
}

test "spans overlap if they share even one day" {
  expect march_days(1, 3).overlaps(march_days(3, 5)) and march_days(3, 5).overlaps(march_days(1, 3))
  expect not march_days(1, 3).overlaps(march_days(4, 5))
}

expect runs_of([]).is_empty()
expect runs_of([march(1), march(2), march(4)]) == [march_days(1, 2), march_days(4, 4)]
