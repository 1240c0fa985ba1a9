// The requests that the manager can approve in one go.
import ./output { Outage }
import ./shutdown { Shutdown }

// What the manager agrees to, for one request in the list. `revision` stands for the rest of the
// job, so that a long list doesn't have to carry every note.
pub data Listed { id: Text, revision: Int, outage: Outage, loss: Int }

pub fn Listed.of(request: Shutdown, loss: Int) -> Listed {
  Listed { id: request.id, revision: request.revision, outage: request.job.outage(), loss }
}

// What became of a request in the list.
pub type Outcome = approved | left(reason: Text)
