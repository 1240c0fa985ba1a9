// The plant: its three stages, and the units that work side by side in each.
import ./calendar { Day }
import ./model

pub table Stage | label: Str {
  intake        | "Intake"
  filtering     | "Filtering"
  salt_removal  | "Salt removal"
}

// Cubic meters of finished water in a day. The largest plants make about a tenth of the limit.
pub type Volume = Int where 0 <= it <= 10_000_000, "Enter a volume from 0 to 10,000,000 m³."

pub type UnitName = Text
  where not it.is_blank() and it.char_count() <= 40, "Enter a name of up to 40 characters."

pub data CapacityChange { day: Day, capacity: Volume? }

// A unit's capacity on each day, which is none before it was added and after it's removed.
// `original` holds until the first change, and each change from its day until the next.
pub data Capacities { original: Volume? = none, changes: List<CapacityChange> = [] }

pub fn Capacities.on(self, day: Day) -> Volume? {
  change = @changes.last_where(it => it.day <= day) else return @original
  change.capacity
}

pub fn Capacities.latest(self) -> Volume? {
  change = @changes.last() else return @original
  change.capacity
}

pub fn Capacities.has_begun(self, day: Day) -> Bool {
  claim if @on(day) is not none { result }

  @original is not none or @changes.any(it => it.day <= day and it.capacity is not none)
}

// As they stood when this day began.
pub fn Capacities.before(self, day: Day) -> Capacities {
  claim every earlier: Day {
    if earlier < day { result.on(earlier) == @on(earlier) }
  }

  Capacities { original: @original, changes: @changes.filter(it => it.day < day) }
}

// This takes the place of any other change that was made today.
pub fn Capacities.changed(self, today: Day, capacity: Volume?) -> Capacities {
  claim every day: Day {
    result.on(day) == if day < today { @on(day) } else { capacity }
  }

  claim result.latest() == capacity and result.before(today) == @before(today)

  var kept = @before(today)
  if kept.latest() != capacity { kept.changes.push(CapacityChange { day: today, capacity }) }
  kept
}

// A unit that's removed is kept, since it still counts on its earlier days.
pub data Unit { key id: Text, stage: Stage, name: UnitName, capacities: Capacities }

pub fn Unit.is_removed(self) -> Bool { @capacities.latest() is none }

// What it can pass on a day if it's working, which is nothing if the plant didn't have it then.
pub fn Unit.capacity(self, day: Day) -> Int {
  claim result == model.unit_capacity(self, day)

  @capacities.on(day) else 0
}
