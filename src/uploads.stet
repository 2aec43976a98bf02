// Field tablets upload their tallies, and the office withdraws those that are wrong.
import error
import json { Json }
import server/api_keys
import server/http { Request, Response, SignedIn, Staff }
import server/rules
import server/verbs { Verbs }
import ./intake { Refusal }
import ./names { Name }
import ./species { Species }
import ./state {
  database, is_by_device, is_by_office, PlotNumber, Sequence, State, Upload, UploadId,
}
import ./tally { Diameter, Factor, Tally, Tree, max_trees_per_plot }

pub fn add_routes(edit router: http.Router<Text>) {
  // The body fits the most trees with the longest species, even if each character is escaped.
  for_tablets = http.Options { caller_kinds: ["team_key"], max_body: 512 << 10 }
  router.with(for_tablets, group => {
    group.write("POST /uploads", upload)
    group.read("GET /uploads/progress", show_progress)
  })

  router.write("DELETE /devices/:device/uploads/:sequence", withdraw)
}

data SentTree { species: Species, diameter: Diameter }

type SentTrees = List<SentTree> where it.size <= max_trees_per_plot

data SentUpload is Json {
  sequence: Sequence,
  stand: Name,
  plot: PlotNumber,
  basal_area_factor: Factor,
  trees: SentTrees,
}

fn SentUpload.to_upload(self) -> Upload {
  trees =
    @trees.map(tree => Tree { species: species.as_saved(tree.species), diameter: tree.diameter })

  Upload {
    stand: names.canonical(@stand),
    plot: @plot,
    tally: Tally { factor: @basal_area_factor, trees },
  }
}

data Receipt is Json { device: Text, sequence: Sequence }

fn upload(caller: SignedIn<Text>, request: Request, sent: SentUpload) -> Response {
  new_upload = sent.to_upload()

  // The sequence number already marks a resend, and does so for good.
  author = rules.caller(caller).ignore_idempotency_key()
  database.write(request, author, (state, tx) => {
    device = api_keys.team_of(tx.members, caller) else fail error.forbidden()

    // This and `is_by_office` below repeat the route's own check, which a proof of State.rules
    // can't see.
    if not is_by_device(tx, device) { fail error.forbidden() }

    take_upload(edit state, (device, sent.sequence), new_upload, tx.now)
  })
}

// privacy.stet proves what this reply may depend on, so add nothing to it in the handler.
pub fn take_upload(edit state: State, id: UploadId, new_upload: Upload, now: Moment) -> Response {
  // A tablet is told that its upload is saved only if it is.
  claim if succeeds { state.uploads.row(id)?.upload == new_upload }
  claim if succeeds {
    result.status == if (old state).uploads.row(id) is none { 201 } else { 200 }
  }

  // A resend is never refused.
  claim if (old state).uploads.row(id)?.upload == new_upload { succeeds }

  response_for(intake.receive(edit state, id, new_upload, now), id)
}

fn response_for(outcome: intake.Outcome, id: UploadId) -> Response {
  receipt = Receipt { device: id.0, sequence: id.1 }
  match outcome {
    :saved => http.json_of(201, receipt)
    :resent => http.json_of(200, receipt)
    :refused(reason) => fail refusal_error(reason)
  }
}

fn refusal_error(reason: Refusal) -> error.Error {
  match reason {
    :blank_species(tree) => species.blank_error("trees[{tree}].species")
    :sequence_reused => error.conflict(
      "this device has used that sequence number for a different tally",
      code: "sequence_reused",
    )
    :plot_taken => error.conflict("that plot already has a tally", code: "plot_taken")
    :stand_full => error.conflict("that stand has too many plots or trees", code: "stand_full")
    :device_full =>
      error.conflict("this device has sent too many plots or trees", code: "device_full")
  }
}

data Progress { device: Text, highest_sequence: Sequence? }
Progress is Json { writes_null = true }

// Lets a tablet try its key, and tells one that was reset or replaced where to resume numbering.
fn show_progress(caller: SignedIn<Text>) -> Progress {
  device = api_keys.team_of(database.members(), caller) else fail error.forbidden()
  Progress { device, highest_sequence: database.state().highest_sequence(device) }
}

// This names the upload and not its plot, so that a repeat can't withdraw the correction too.
fn withdraw(caller: Staff<Text>, request: Request, device: Name, sequence: Sequence) -> Response {
  id = (names.canonical(device), sequence)
  database.write(request, caller, (state, tx) => {
    if not is_by_office(tx) { fail error.forbidden() }
    was_found = state.uploads.update(id, saved => { saved.is_withdrawn = true })
    if not was_found { fail error.not_found("there's no such upload") }
    http.empty(204)
  })
}
