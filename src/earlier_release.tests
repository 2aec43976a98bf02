// Routes that accept and save what earlier releases did, so that a test can start today's server on
// their data. Their rules for species are copies, which mustn't follow the code when it changes.
import error
import json { Json }
import unicode
import server/api_keys
import server/http { Request, Response, SignedIn, Staff }
import server/verbs { Verbs }
import ./state { Aliases, database, PlotNumber, SavedUpload, Sequence, Upload }
import ./tally { Diameter, Factor, Tally, Tree }

pub fn add_routes(edit router: http.Router<Text>) {
  router.with(http.Options { caller_kinds: ["team_key"], max_body: 512 << 10 }, group => {
    group.write("POST /uploads", upload)
  })

  router.write("PUT /species/aliases", put_aliases)
}

// This is the first release's, which accepted every species that any later one has.
type Species = Text where it.char_count() <= 60 and not unicode.trim(it).is_empty()

data SentTree { species: Species, diameter: Diameter }

data SentUpload is Json {
  sequence: Sequence,
  stand: Text,
  plot: PlotNumber,
  basal_area_factor: Factor,
  trees: List<SentTree>,
} where trees.size <= 500

fn capitals(typed: Str) -> Text { unicode.upper(unicode.name_key(typed)) }

// A test only sends this uploads that are new, so it doesn't look for resends or refusals.
fn upload(caller: SignedIn<Text>, request: Request, sent: SentUpload) -> Response {
  trees = sent.trees.map(tree => Tree { species: capitals(tree.species), diameter: tree.diameter })
  tally = Tally { factor: sent.basal_area_factor, trees }
  new_upload = Upload { stand: sent.stand.lower_ascii(), plot: sent.plot, tally }
  database.write(request, caller, (state, tx) => {
    tx.skip_proof()
    device = api_keys.team_of(tx.members, caller) else fail error.forbidden()
    saved = SavedUpload { upload: new_upload, received_at: tx.now }
    state.uploads.insert((device, sent.sequence), saved)
    http.empty(201)
  })
}

data SavedList is Json { aliases: Aliases }

// This takes the list as it was saved, where a name's capitals could be over 60 characters.
fn put_aliases(caller: Staff<Text>, request: Request, list: SavedList) -> Response {
  database.write(request, caller, (state, _) => {
    state.set_aliases(list.aliases)
    http.empty(200)
  })
}
