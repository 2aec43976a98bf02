// A plain model of uploads, withdrawals and aliases, for the drawn runs to compare with the server.
// It's written from SPEC.md and NOTES.md, and uses nothing of the code's.
import json { Json }
import ./table_model { PlainPlot, PlainTree, ShownRow }

// There are few of each, so that drawn uploads often meet. One name begins with the other, and the
// numbers would be out of order as text.
pub table Device | path: Str {
  one            | "t1"
  ten            | "t10"
}

pub table Stand | path: Str {
  north         | "north"
  north_2       | "north-2"
}

pub table Number | value: Int {
  zero           | 0
  two            | 2
  nine           | 9
  ten            | 10
}

pub table Gauge | factor: F64 {
  usual         | 20.0
  odd           | 33.61
}

pub table Species | code: Str {
  fir             | "DF"
  latin_fir       | "PSME"
  hemlock         | "WH"
}

pub table Trunk  | inches: F64 | class: Int {
  sapling        | 0.99        | 0
  on_boundary    | 11.0        | 12
  under_boundary | 12.99       | 12
  large          | 101.0       | 102
}

pub data Sent {
  device: Device,
  sequence: Number,
  stand: Stand,
  plot: Number,
  gauge: Gauge,
  trees: List<(Species, Trunk)>,
} where trees.size <= 4

pub data Kept { sent: Sent, is_withdrawn: Bool = false }
pub data Alias { code: Species, species: Species }
pub type Aliases = List<Alias> where it.size <= 2
pub data Model { uploads: List<Kept> = [], aliases: Aliases = [] }

// A reply's status, and its error if it has one.
pub type Outcome = (Int, Text?)

pub fn Model.upload(edit self, sent: Sent) -> Outcome {
  for kept in @uploads {
    if kept.sent.device != sent.device or kept.sent.sequence != sent.sequence { continue }
    return if kept.sent == sent { (200, none) } else { (409, "sequence_reused") }
  }

  if @plots(sent.stand).any(other => other.plot == sent.plot) { return (409, "plot_taken") }
  @uploads.push(Kept { sent })
  (201, none)
}

// Returns the reply's status.
pub fn Model.withdraw(edit self, device: Device, sequence: Number) -> Int {
  for edit kept in @uploads {
    if kept.sent.device != device or kept.sent.sequence != sequence { continue }
    kept.is_withdrawn = true
    return 204
  }

  404
}

pub fn Model.plots(self, stand: Stand) -> List<Sent> {
  counting = @uploads.filter(kept => kept.sent.stand == stand and not kept.is_withdrawn)
  counting.map(kept => kept.sent).sorted_by(sent => sent.plot.value)
}

// Returns the reply's status.
pub fn Model.put_aliases(edit self, aliases: Aliases) -> Int {
  for alias in aliases {
    if aliases.count(other => other.code == alias.code) > 1 { return 400 }
    if aliases.any(other => other.species == alias.code) { return 400 }
  }

  @aliases = aliases
  200
}

// The plot as it would have been sent by a crew that used no codes.
pub fn Model.without_codes(self, sent: Sent) -> Sent {
  trees = sent.trees.map(((written, trunk)) => {
    (@aliases.first_where(alias => alias.code == written)?.species else written, trunk)
  })

  Sent { ..sent, trees }
}

// A stand's plots as a table counts them.
pub fn Model.table_plots(self, stand: Stand) -> List<PlainPlot> {
  @plots(stand).map(sent => PlainPlot {
    factor: sent.gauge.factor,
    trees: @without_codes(sent).trees.map(((species, trunk)) => {
      PlainTree { species: species.code, inches: trunk.inches, class: trunk.class }
    }),
  })
}

pub fn Model.highest_sequence(self, device: Device) -> Int? {
  @uploads.filter(kept => kept.sent.device == device).map(kept => kept.sent.sequence.value).max()
}

pub data ShownTable { stand: Text, plots: Int, rows: List<ShownRow> }
pub ShownTable is Json

// The lines that the sheet has under its headings, if it says the same as this JSON.
pub fn ShownTable.sheet_lines(self) -> List<Text> {
  @rows.map(row => {
    class = row.diameter_class.map(inches => "{inches}") else "All classes"
    "{row.species else "All species"},{class},{@plots},{row.trees_counted},"
      + "{cell(row.trees_per_acre)},{cell(row.trees_per_acre_se)},"
      + "{cell(row.basal_area_per_acre)},{cell(row.basal_area_per_acre_se)}"
  })
}

pub fn cell(figure: F64?) -> Text { figure.map(known => known.to_fixed(3)) else "" }
