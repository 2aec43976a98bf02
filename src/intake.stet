// Decides what becomes of an upload.
import ./species
import ./state { SavedUpload, State, Upload, UploadId }
import ./table_limits

pub type Outcome = saved | resent | refused(Refusal)

// A blank species comes with the position of its tree.
pub type Refusal = blank_species(Int) | sequence_reused | plot_taken | stand_full | device_full

pub type Quota = Int where 0 <= it <= 1 << 50  // The store counts no higher.

// A stand's quotas are a table's limits. A device's keep one faulty tablet from filling the server.
pub data Quotas {
  plots_per_stand: Quota = table_limits.max_plots,
  trees_per_stand: Quota = table_limits.max_trees,
  uploads_per_device: Quota = 100_000,
  trees_per_device: Quota = 1_000_000,
}

pub fn receive(
  edit state: State,
  id: UploadId,
  upload: Upload,
  now: Moment,
  quotas: Quotas = Quotas {},
) -> Outcome {
  // An upload with a device and sequence number that are already saved changes nothing, whatever
  // it holds. It's acknowledged just when it holds the same, even if it couldn't be saved today.
  claim if (old state).uploads.row(id) is some(first) {
    identical(state, old state)
      and result
        == if first.upload == upload {
          :resent
        } else if first_blank_species(upload) is some(tree) {
          :refused(:blank_species(tree))
        } else {
          :refused(:sequence_reused)
        }
  }

  // Whatever is acknowledged is there, as it was sent, and a refusal leaves no trace.
  claim if result is :refused(_) {
    identical(state, old state)
  } else {
    state.uploads.row(id)?.upload == upload
  }

  // Only a first upload is called saved, and it touches no other.
  claim if result is :saved { (old state).uploads.row(id) is none }
  claim state.uploads.differs_only_at((old state).uploads, id)

  // It's saved as it was sent, and it counts.
  claim if result is :saved {
    state.uploads.row(id) is some(saved) and saved.received_at == now and not saved.is_withdrawn
  }

  // A new upload is saved unless there's a reason to refuse it, and a refusal gives the first one.
  claim if (old state).uploads.row(id) is none {
    result
      == if first_blank_species(upload) is some(tree) {
        :refused(:blank_species(tree))
      } else if is_plot_taken(old state, upload) {
        :refused(:plot_taken)
      } else if is_stand_full(old state, upload, quotas) {
        :refused(:stand_full)
      } else if is_device_full(old state, id.0, upload, quotas) {
        :refused(:device_full)
      } else {
        :saved
      }
  }

  earlier = state.uploads.get(id)
  if earlier?.upload == upload { return :resent }

  if first_blank_species(upload) is some(tree) { return :refused(:blank_species(tree)) }
  if earlier is not none { return :refused(:sequence_reused) }
  if not plot_is_free(state, upload) { return :refused(:plot_taken) }
  if not stand_has_room(state, upload, quotas) { return :refused(:stand_full) }
  if not device_has_room(state, id.0, upload, quotas) { return :refused(:device_full) }
  state.uploads.insert(id, SavedUpload { upload, received_at: now })
  :saved
}

fn first_blank_species(upload: Upload) -> Int? {
  claim (result is none) == every tree in upload.tally.trees { not species.is_blank(tree.species) }

  upload.tally.trees.find_where(tree => species.is_blank(tree.species))
}

spec fn is_plot_taken(state: State, upload: Upload) -> Bool {
  any id: UploadId {
    state.uploads.row(id) is some(other)
      and other.counts_in(upload.stand)
      and other.upload.plot == upload.plot
  }
}

spec fn is_stand_full(state: State, upload: Upload, quotas: Quotas) -> Bool {
  plots = state.uploads.rows_with(it => it.stand, upload.stand).size()
  trees = state.uploads.sum_by(it => it.stand, upload.stand)
  plots + 1 > quotas.plots_per_stand or trees + upload.tally.trees.size > quotas.trees_per_stand
}

spec fn is_device_full(state: State, device: Text, upload: Upload, quotas: Quotas) -> Bool {
  uploads = state.uploads.count_in(:under(device))
  trees = state.uploads.sum_by(it => it.device_trees, device)
  uploads + 1 > quotas.uploads_per_device
    or trees + upload.tally.trees.size > quotas.trees_per_device
}

fn plot_is_free(state: State, upload: Upload) -> Bool {
  claim result == not is_plot_taken(state, upload)

  state.uploads.count_by(it => it.plot, (upload.stand, upload.plot)) == 0
}

fn stand_has_room(state: State, upload: Upload, quotas: Quotas) -> Bool {
  claim result == not is_stand_full(state, upload, quotas)

  // The plots that fill a stand are just those that count in it.
  claim every id: UploadId {
    state.uploads.rows_with(it => it.stand, upload.stand).has(id)
      == (state.uploads.row(id) is some(saved) and saved.counts_in(upload.stand))
  }

  (plots, trees) = (state.plot_count(upload.stand), state.tree_count(upload.stand))
  plots < quotas.plots_per_stand and trees + upload.tally.trees.size <= quotas.trees_per_stand
}

fn device_has_room(state: State, device: Text, upload: Upload, quotas: Quotas) -> Bool {
  claim result == not is_device_full(state, device, upload, quotas)

  uploads = state.uploads.count_under(device)
  trees = state.uploads.sum_by(it => it.device_trees, device)
  uploads < quotas.uploads_per_device and trees + upload.tally.trees.size <= quotas.trees_per_device
}
