// The stored data, and the rules that it follows. Rows are kept in memory, and each change is
// synced to a log on disk before its response is sent.
import server/api_keys
import server/saved_state { Tx }
import server/store
import ./tally { Tally }
import ./weighted { Acres }

// A field tablet. The library stores its key, as that of a team with the device's name.
pub data Device { added_at: Moment }

// Each device numbers its own uploads.
pub type Sequence = Int where it >= 0

pub type PlotNumber = Int where it >= 0

pub data Upload { stand: Text, plot: PlotNumber, tally: Tally }

// An upload that the office has withdrawn is in no stand table. It's kept, so that a late resend
// can't bring it back.
pub data SavedUpload { upload: Upload, received_at: Moment, is_withdrawn: Bool = false }

pub spec fn SavedUpload.counts_in(self, stand: Str) -> Bool {
  @upload.stand == stand and not @is_withdrawn
}

// A device's name and its sequence number.
pub type UploadId = (Text, Sequence)

pub data UploadIndexes {
  // These two have just the uploads that count. `stand` also adds up their trees.
  plot: store.Index<(Text, PlotNumber)>,
  stand: store.Index<Text>,
  // This adds up a device's trees, including those that were withdrawn.
  device_trees: store.Index<Text>,
}

pub UploadIndexes is store.Indexes<UploadId, SavedUpload> {
  fn add_keys(edit self, id: UploadId, saved: SavedUpload) {
    trees = saved.upload.tally.trees.size
    @device_trees.add_amount(id.0, trees)
    if saved.is_withdrawn { return }
    @stand.add_amount(saved.upload.stand, trees)
    @plot.add_unique((saved.upload.stand, saved.upload.plot))  // No plot is counted twice.
  }
}

// A tree that was tallied under `code` counts as `species`. Both are spelled as in a table.
pub data Alias { code: Text, species: Text }

pub const max_aliases = 100

// They're in the order of their codes. No code comes twice, or is the species of any of them.
pub type Aliases = List<Alias>
  where it.size <= max_aliases
    and (every at in 1..it.size { it[at - 1].code < it[at].code })
    and every one in it {
      every other in it { one.code != other.species }
    }

pub data SaleStand { stand: Text, acres: Acres }

pub const max_stands_per_sale = 100

// They're in the order of their names, and none comes twice.
pub type SaleStands = List<SaleStand>
  where 1 <= it.size <= max_stands_per_sale
    and every at in 1..it.size { it[at - 1].stand < it[at].stand }

// A sale's stand, with the uploads that were its plots at one moment, in the order of the plots.
pub data CruisedStand { stand: Text, acres: Acres, uploads: List<UploadId> }

// A saved tally is never altered or removed, so these uploads and aliases always make the same
// table. A sale that was closed before there were aliases has none.
pub data Closing { closed_at: Moment, stands: List<CruisedStand>, aliases: Aliases = [] }

pub data Sale { stands: SaleStands, closing: Closing? = none }

pub type State {
  pub devices: store.Table<Text, Device> = store.Table(),
  pub uploads: store.Table<UploadId, SavedUpload, store.InMemory, UploadIndexes> = store.Table(),
  pub sales: store.Table<Text, Sale> = store.Table(),
  // This has one row at most. As a plain field, the list would be copied for each upload.
  pub alias_lists: store.Table<Text, Aliases> = store.Table(),
}

pub State is store.Tables

const for_all_stands: Text = "all"

pub fn State.aliases(self) -> Aliases { @alias_lists.get(for_all_stands) else [] }

pub fn State.set_aliases(edit self, aliases: Aliases) { @alias_lists.put(for_all_stands, aliases) }

// A stand's size, which leaves out the uploads that were withdrawn.
pub fn State.plot_count(self, stand: Text) -> Int { @uploads.count_by(it => it.stand, stand) }
pub fn State.tree_count(self, stand: Text) -> Size { @uploads.sum_by(it => it.stand, stand) }

pub fn State.highest_sequence(self, device: Text) -> Sequence? {
  // It depends on that device's uploads alone.
  claim if result is some(highest) { @uploads.row((device, highest)) is not none }
  claim every sequence: Sequence {
    if @uploads.row((device, sequence)) is not none {
      result is some(highest) and sequence <= highest
    }
  }

  @uploads.all().under(device).reversed().limit(1).keys().first()?.1
}

// The role of the office's account. A device's key has none.
pub const office_role = 1

pub fn is_by_office(tx: Tx) -> Bool { tx.role >= office_role }

// Whether the change is being made with this device's key, which is still live.
pub fn is_by_device(tx: Tx, device: Str) -> Bool {
  keys = api_keys.list(tx.members, :team(device))
  keys.any(key => not key.revoked and tx.caller_id == "key:{key.id}")
}

pub const database = saved_state.Database<State>.new()

pub State is saved_state.Stored {
  keeps_members = true

  // This runs after every change, whichever route made it. If a rule is broken, nothing is saved.
  fn rules(before: State, after: State, edit tx: Tx) {
    // A new table won't compile until it's listed here.
    State { devices: _, uploads, sales, alias_lists: _ } = after

    uploads_are_fixed = uploads.all_changes(before.uploads, (_, old_row, new_row) => {
      was = old_row else return true
      new_row == SavedUpload { ..was, is_withdrawn: true }
    })

    saved_by_device = uploads.all_changes(before.uploads, ((device, _), old_row, _) => {
      old_row is not none or is_by_device(tx, device)
    })

    withdrawn_by_office = uploads.all_changes(before.uploads, (_, _, new_row) => {
      new_row?.is_withdrawn != true or is_by_office(tx)
    })

    closed_sales_are_fixed = sales.all_old_rows(before.sales, sale => sale.closing is none)

    kept_uploads = tx.keeps_rule("a saved upload can only be withdrawn", uploads_are_fixed)
    proved require kept_uploads
    kept_device = tx.keeps_rule("an upload is saved only with its device's key", saved_by_device)
    proved require kept_device
    kept_office = tx.keeps_rule("only the office withdraws an upload", withdrawn_by_office)
    proved require kept_office
    kept_sales = tx.keeps_rule("a closed sale never changes", closed_sales_are_fixed)
    proved require kept_sales
  }
}
