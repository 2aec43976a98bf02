// Decides what becomes of an upload.
import ./state { SavedUpload, State, Upload, UploadId }

pub type Outcome = saved | resent | refused(Refusal)
pub type Refusal = sequence_reused | plot_taken

pub fn receive(edit state: State, id: UploadId, upload: Upload, now: Moment) -> Outcome {
  // An upload with a device and sequence number that are already saved changes nothing, whatever
  // it holds. It's acknowledged only if it holds the same.
  claim if (old state).uploads.row(id) is some(first) {
    identical(state, old state)
      and result == if first.upload == upload { :resent } else { :refused(:sequence_reused) }
  }

  // Whatever is acknowledged is there, as it was sent, and a refusal leaves no trace.
  claim if result is :refused(_) {
    identical(state, old state)
  } else {
    state.uploads.row(id)?.upload == upload
  }

  if state.uploads.get(id) is some(earlier) {
    return if earlier.upload == upload { :resent } else { :refused(:sequence_reused) }
  }

  saved = SavedUpload { upload, received_at: now }
  if state.uploads.has_conflict(id, saved) { return :refused(:plot_taken) }
  state.uploads.insert(id, saved)
  :saved
}
