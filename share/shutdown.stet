// A shutdown is a maintenance job, and how far it has got toward approval.
import time
import ./calendar { Day, Span, horizon }
import ./output { Outage }
import ./plant { Stage }

pub type Title = Text
  where not it.is_blank() and it.char_count() <= 80, "Name the job, in up to 80 characters."

pub type Note = Text where it.char_count() <= 1_000, "Keep the note to 1,000 characters."

pub type Reason = Text
  where not it.is_blank() and it.char_count() <= 500, "Give a reason, in up to 500 characters."

pub const max_length = 90

pub type Length = Int where 1 <= it <= max_length, "A shutdown lasts from 1 to 90 days."

// What an engineer chooses. The job could be done any time from `earliest` to `deadline`, which is
// its window, and is planned for `start`.
pub data Job {
  title: Title,
  unit_id: Text,
  length: Length,
  earliest: time.Date,
  deadline: time.Date,
  start: time.Date,
  note: Note = "",
}

pub fn Job.days(self) -> Span {
  // The mutations and the rules both call this, so the rules wouldn't notice a mistake in it.
  claim result.first == @start.day_number() and result.last - result.first + 1 == @length

  Span.starting(@start.day_number(), @length)
}

pub fn Job.outage(self) -> Outage { Outage { unit_id: @unit_id, days: @days() } }

pub spec fn Job.stops(self, unit_id: Str, day: Day) -> Bool {
  @unit_id == unit_id and 0 <= day - @start.day_number() < @length
}

// What's left of the job's window, if anything is.
pub fn Job.window(self, today: Day) -> Span? { open_window(@earliest, @deadline, today) }

// The days between two dates that can still be planned, if there are any.
pub fn open_window(earliest: time.Date, deadline: time.Date, today: Day) -> Span? {
  claim every day: Day {
    (result is some(open) and open.first <= day <= open.last)
      == (today <= day <= today + horizon and earliest.day_number() <= day <= deadline.day_number())
  }

  (first, last) = (max(today, earliest.day_number()), min(today + horizon, deadline.day_number()))
  if first <= last { Span { first, last } } else { none }
}

pub type Status = requested | approved | declined | canceled

// `revision` goes up with each change, so a decision about an earlier one is never taken for new.
pub data Shutdown { key id: Text, stage: Stage, job: Job, status: Status, revision: Int }

// Whether the unit has already lost a whole day to this, which can't be undone.
pub fn Shutdown.has_begun(self, today: Day) -> Bool {
  @status == :approved and @job.days().first < today
}

pub fn Shutdown.can_change(self, today: Day) -> Bool {
  claim result
    == (@status is :requested | :declined
      or (@status == :approved and @job.start.day_number() >= today))

  @status != :canceled and not @has_begun(today)
}

pub fn Shutdown.can_end_early(self, today: Day) -> Bool {
  claim result
    == (@status == :approved
      and @job.stops(@job.unit_id, today)
      and @job.stops(@job.unit_id, today + 1))

  @status == :approved and @job.days().first <= today < @job.days().last
}

// A status as it's shown, which also depends on the date.
pub table Phase | label: Str        | tone: Literal {
  waiting       | "Waiting"         | "warning"
  lapsed        | "Needs new dates" | "danger"
  declined      | "Declined"        | "danger"
  approved      | "Approved"        | "success"
  under_way     | "Under way"       | "primary"
  done          | "Done"            | "neutral"
  canceled      | "Canceled"        | "neutral"
}

pub fn Shutdown.phase(self, today: Day) -> Phase {
  days = @job.days()
  match @status {
    :requested => if days.first < today { :lapsed } else { :waiting }
    :approved if days.last < today => :done
    :approved => if days.has(today) { :under_way } else { :approved }
    :declined => :declined
    :canceled => :canceled
  }
}

// Something that happened to a shutdown.
pub table Deed | label: Str {
  requested    | "requested"
  moved        | "moved it to"
  edited       | "edited the details, for"
  asked_again  | "asked again for"
  approved     | "approved"
  declined     | "declined"
  withdrawn    | "withdrew the approval for"
  ended_early  | "ended it early, after"
  canceled     | "canceled"
}
