// The requests that the manager can approve in one go.
import ./appraisal { Appraisal }
import ./calendar { Span }
import ./cost { Quote }
import ./output { Outage, Schedule }
import ./plan { Plan }
import ./shutdown { Shutdown }
import ./wording

// What a request's card says. The search for better dates is slow, so the card and the list of
// ready requests share one of these.
pub data Review { request: Shutdown, found: Appraisal, better: Quote? }

pub fn review(current: Plan, request: Shutdown) -> Review {
  Review {
    request,
    found: appraisal.appraise(current, request.job.outage(), request.id),
    better: appraisal.better_dates(current, request),
  }
}

pub fn Review.is_ready(self) -> Bool { @found.problem.is_empty() and @better is none }

// `loss` is the additional water that some outages lose together. `problem` says why they couldn't
// all be approved, and is empty if they could.
pub data Together { loss: Int, problem: Text }

pub fn together(current: Plan, outages: [Outage]) -> Together {
  days = Span {
    first: outages.map(it => it.days.first).min() else current.today,
    last: outages.map(it => it.days.last).max() else current.today,
  }

  before = current.approved(days)
  after = Schedule { ..before, outages: before.outages + outages }
  problems = outages.map(it => wording.demand_problem(after, it.days))
  Together {
    loss: days.days().sum(day => before.output(day) - after.output(day)),
    problem: problems.first_where(it => not it.is_empty()) else "",
  }
}

// What the manager agrees to, for one request in the list. `revision` stands for the rest of the
// job, so that a long list doesn't have to carry every note.
pub data Listed { id: Text, revision: Int, outage: Outage, loss: Int }

pub fn Listed.of(request: Shutdown, loss: Int) -> Listed {
  Listed { id: request.id, revision: request.revision, outage: request.job.outage(), loss }
}

// What became of a request in the list.
pub type Outcome = approved | left(reason: Text)
