// Each account has one role, which is saved as its rank. A higher rank doesn't include a lower one:
// an engineer works on one stage only, and the manager on none.
import ./plant { Stage }

// A saved rank can't change its meaning, so the gap is for roles that are added later.
pub table Role          | rank: Int | label: Str {
  observer              | 0         | "Observer"
  intake_engineer       | 1         | "Intake engineer"
  filtering_engineer    | 2         | "Filtering engineer"
  salt_removal_engineer | 3         | "Salt removal engineer"
  manager               | 9         | "Plant manager"
}

// The stage whose shutdowns someone plans.
pub table Role.stage(self) -> Stage? {
  :intake_engineer       => some(:intake)
  :filtering_engineer    => some(:filtering)
  :salt_removal_engineer => some(:salt_removal)
  :observer or :manager  => none
}

// A rank that no role has can only look.
pub table with_rank(rank: Int) -> Role {
  1    => :intake_engineer
  2    => :filtering_engineer
  3    => :salt_removal_engineer
  9    => :manager
  else => :observer
}

claim every role: Role { with_rank(role.rank) == role }

claim every role: Role {
  if role.stage() is some(stage) { role.name == "{stage.name}_engineer" }
}
