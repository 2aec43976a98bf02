// Decides what becomes of an upload.
import ./state { SavedUpload, State, Upload, UploadId }

pub type Outcome = saved | resent | refused(Refusal)
pub type Refusal = sequence_reused | plot_taken | stand_full | device_full

// A stand's quotas keep its table small enough to work out in one request, and a device's keep one
// faulty tablet from filling the server. A real stand has some hundreds of plots at most.
pub data Quotas {
  plots_per_stand: Size = 10_000,
  trees_per_stand: Size = 100_000,
  uploads_per_device: Size = 100_000,
  trees_per_device: Size = 1_000_000,
}

pub fn receive(
  edit state: State,
  id: UploadId,
  upload: Upload,
  now: Moment,
  quotas: Quotas = Quotas {},
) -> Outcome {
  // An upload with a device and sequence number that are already saved changes nothing, whatever
  // it holds. It's acknowledged only if it holds the same.
  claim if (old state).uploads.row(id) is some(first) {
    identical(state, old state)
      and result == if first.upload == upload { :resent } else { :refused(:sequence_reused) }
  }

  // Whatever is acknowledged is there, as it was sent, and a refusal leaves no trace.
  claim if result is :refused(_) {
    identical(state, old state)
  } else {
    state.uploads.row(id)?.upload == upload
  }

  // Only a first upload is called saved, and it touches no other.
  claim if result is :saved { (old state).uploads.row(id) is none }
  claim state.uploads.differs_only_at((old state).uploads, id)

  if state.uploads.get(id) is some(earlier) {
    return if earlier.upload == upload { :resent } else { :refused(:sequence_reused) }
  }

  saved = SavedUpload { upload, received_at: now }
  if state.uploads.has_conflict(id, saved) { return :refused(:plot_taken) }
  if not stand_has_room(state, upload, quotas) { return :refused(:stand_full) }
  if not device_has_room(state, id.0, upload, quotas) { return :refused(:device_full) }
  state.uploads.insert(id, saved)
  :saved
}

fn stand_has_room(state: State, upload: Upload, quotas: Quotas) -> Bool {
  plots = state.uploads.all_by(it => it.plot).under(upload.stand).count()
  trees = state.uploads.sum_by(it => it.stand_trees, upload.stand)
  plots < quotas.plots_per_stand and trees + upload.tally.trees.size <= quotas.trees_per_stand
}

fn device_has_room(state: State, device: Text, upload: Upload, quotas: Quotas) -> Bool {
  uploads = state.uploads.count_under(device)
  trees = state.uploads.sum_by(it => it.device_trees, device)
  uploads < quotas.uploads_per_device and trees + upload.tally.trees.size <= quotas.trees_per_device
}
