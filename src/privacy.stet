// Proves what a tablet can learn by uploading. Nothing calls this code.
import error
import server/http
import ./intake { Outcome }
import ./state { State, Upload, UploadId }
import ./uploads

type Reply = sent(http.Response) | refused(error.Error)

fn reply_to(edit state: State, id: UploadId, upload: Upload, now: Moment) -> Reply {
  :sent(uploads.take_upload(edit state, id, upload, now) catch refusal { return :refused(refusal) })
}

fn outcome_for(state: State, id: UploadId, upload: Upload, now: Moment) -> Outcome {
  var trial = copy state

  // allow(lost-edit): this is a dry run.
  intake.receive(edit trial, id, upload, now)
}

// Two servers on which an upload has the same outcome give it the same reply, whatever else they
// have saved. The claims of `receive` say what decides the outcome: of other tablets' tallies, only
// whether the plot is taken and whether the stand is full.
pub fn other_tallies_change_no_reply(
  edit one: State,
  edit other: State,
  id: UploadId,
  upload: Upload,
  now: Moment,
) -> ProofOnly<Bool> fails nothing {
  claim result

  if outcome_for(one, id, upload, now) != outcome_for(other, id, upload, now) {
    return proof_only(true)
  }

  first = reply_to(edit one, id, upload, now)
  second = reply_to(edit other, id, upload, now)
  proof_only(identical(first, second))
}

// Whatever sales there are, an upload gets the same reply.
pub fn sales_change_no_reply(
  edit one: State,
  edit other: State,
  id: UploadId,
  upload: Upload,
  now: Moment,
) -> ProofOnly<Bool> fails nothing {
  claim if identical((old one).uploads, (old other).uploads) { result }

  first = reply_to(edit one, id, upload, now)
  second = reply_to(edit other, id, upload, now)
  proof_only(identical(first, second))
}
