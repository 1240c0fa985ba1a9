// The plant: its three stages, and the units that work side by side in each.

pub table Stage | label: Str {
  intake        | "Intake"
  filtering     | "Filtering"
  salt_removal  | "Salt removal"
}

// Cubic meters of finished water in a day. The largest plants make about a tenth of the limit.
pub type Volume = Int where 0 <= it <= 10_000_000, "Enter a volume from 0 to 10,000,000 m³."

pub type UnitName = Text
  where not it.is_blank() and it.char_count() <= 40, "Enter a name of up to 40 characters."

pub data Unit { key id: Text, stage: Stage, name: UnitName, capacity: Volume }
