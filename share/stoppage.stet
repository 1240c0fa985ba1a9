// Either of the things that stop a unit, for the lists and lanes that have both.
import ./breakdown { Breakdown }
import ./calendar { Day }
import ./output { Outage }
import ./plant { Stage }
import ./shutdown { Shutdown }

pub type Stoppage = job(Shutdown) | breakdown(Breakdown)

pub fn Stoppage.id(self) -> Str {
  match self {
    :job(planned) => planned.id
    :breakdown(broken) => broken.id
  }
}

pub fn Stoppage.title(self) -> Str {
  match self {
    :job(planned) => planned.job.title
    :breakdown(broken) => broken.description
  }
}

pub fn Stoppage.stage(self) -> Stage {
  match self {
    :job(planned) => planned.stage
    :breakdown(broken) => broken.stage
  }
}

pub fn Stoppage.outage(self, today: Day) -> Outage {
  match self {
    :job(planned) => planned.job.outage()
    :breakdown(broken) => broken.outage(today)
  }
}
