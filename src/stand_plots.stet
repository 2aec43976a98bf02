// Finds a stand's plots among the saved uploads, and names their species as a table does. The
// tables of stands and of sales both begin here.
import ./species
import ./stand_table { Row }
import ./state { Aliases, State, UploadId }
import ./tally { Tally, Tree }

// Returns the uploads that are a stand's plots. They're in the order of the plots' numbers, so the
// order that they arrived in can't affect the rounding.
pub fn uploads_of(state: State, stand: Str) -> List<UploadId> {
  // They're all of that stand's that aren't withdrawn, and no others, each once.
  claim every id: UploadId { result.has(id) == counts_in(state, id, stand) }
  claim result.all_distinct(id => id)
  claim every at in 1..result.size {
    plot_number(state, result[at - 1]) <= plot_number(state, result[at])
  }

  var ids = state.uploads.all_with_key(it => it.stand, stand).keys()
  ids.sort_by_int(id => plot_of(state, id))
  ids
}

fn plot_of(state: State, id: UploadId) -> Int {
  state.uploads.read(id, saved => saved.upload.plot) else panic("an index has only saved rows")
}

spec fn plot_number(state: State, id: UploadId) -> Int { state.uploads.row(id)?.upload.plot else 0 }

pub spec fn counts_in(state: State, id: UploadId, stand: Str) -> Bool {
  state.uploads.row(id) is some(saved) and saved.counts_in(stand)
}

// Returns each upload's tally, with its species spelled for a table and the aliases applied.
pub fn tallies_of(state: State, ids: [UploadId], aliases: Aliases) -> List<Tally> {
  claim result.size == ids.size
  claim every at, id in ids {
    state.uploads.row(id) is some(saved) and is_table_form(result[at], saved.upload.tally, aliases)
  }

  // No tree is left under a code.
  claim every plot in result {
    every tree in plot.trees {
      every alias in aliases { tree.species != alias.code }
    }
  }

  by_code = Map.of(aliases, alias => (alias.code, alias.species))
  ids.map(id => {
    saved = state.uploads.get(id) else panic("a saved upload is never removed")
    with_table_names(saved.upload.tally, by_code)
  })
}

fn with_table_names(saved: Tally, by_code: Map<Text, Text>) -> Tally {
  trees = saved.trees.map(tree => Tree { ..tree, species: table_name(tree.species, by_code) })
  Tally { ..saved, trees }
}

fn table_name(saved: Str, by_code: Map<Text, Text>) -> Text {
  tallied = species.in_table(saved)
  by_code.get(tallied) else tallied
}

// It has the saved tally's factor and trees, and differs only in how it names their species.
spec fn is_table_form(found: Tally, saved: Tally, aliases: Aliases) -> Bool {
  found.factor == saved.factor
    and found.trees.size == saved.trees.size
    and every at, tree in saved.trees {
      found.trees[at].diameter == tree.diameter
        and counts_as(species.in_table(tree.species), found.trees[at].species, aliases)
    }
}

// A code counts as its species, and any other name as itself.
spec fn counts_as(tallied: Str, name: Str, aliases: Aliases) -> Bool {
  (every alias in aliases {
    if alias.code == tallied { name == alias.species }
  }) and (name == tallied or any alias in aliases { alias.code == tallied })
}

// Proves that aliases lose no tree and count none twice: a stand's rows for all species are the
// same under any two lists, either of which may be empty. Nothing calls this.
pub fn aliases_change_no_overall_row(
  state: State,
  ids: [UploadId],
  one: Aliases,
  other: Aliases,
  row: Row,
) -> Bool {
  require not ids.is_empty(), row.group.species is none
  claim result

  (first, second) = (tallies_of(state, ids, one), tallies_of(state, ids, other))
  proof stand_table.species_change_no_overall_row(first, second, row)
  proof stand_table.species_change_no_overall_row(second, first, row)
  stand_table.rows(first).has(row) == stand_table.rows(second).has(row)
}
