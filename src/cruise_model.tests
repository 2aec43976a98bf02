// A plain model of the whole service, for main.tests to compare with the server. It's written from
// SPEC.md and NOTES.md, and uses nothing of the code's.
import json { Json }

// There are few of each, so that drawn uploads often meet. One name begins with the other, and the
// numbers would be out of order as text.
pub table Device | path: Str {
  one            | "t1"
  ten            | "t10"
}

pub table Stand | path: Str {
  north         | "north"
  north_2       | "north-2"
}

pub table Number | value: Int {
  zero           | 0
  two            | 2
  nine           | 9
  ten            | 10
}

pub table Gauge | factor: F64 {
  usual         | 20.0
  odd           | 33.61
}

pub table Species | code: Str {
  fir             | "DF"
  latin_fir       | "PSME"
  hemlock         | "WH"
}

pub table Trunk  | inches: F64 | class: Int {
  sapling        | 0.99        | 0
  on_boundary    | 11.0        | 12
  under_boundary | 12.99       | 12
  large          | 101.0       | 102
}

pub data Sent {
  device: Device,
  sequence: Number,
  stand: Stand,
  plot: Number,
  gauge: Gauge,
  trees: List<(Species, Trunk)>,
} where trees.size <= 4

pub data Kept { sent: Sent, is_withdrawn: Bool = false }
pub data Alias { code: Species, species: Species }
pub type Aliases = List<Alias> where it.size <= 2
pub data Model { uploads: List<Kept> = [], aliases: Aliases = [] }

// Returns the reply's status, and its error if it has one.
pub fn Model.upload(edit self, sent: Sent) -> (Int, Text?) {
  for kept in @uploads {
    if kept.sent.device != sent.device or kept.sent.sequence != sent.sequence { continue }
    return if kept.sent == sent { (200, none) } else { (409, "sequence_reused") }
  }

  if @plots(sent.stand).any(other => other.plot == sent.plot) { return (409, "plot_taken") }
  @uploads.push(Kept { sent })
  (201, none)
}

// Returns the reply's status.
pub fn Model.withdraw(edit self, device: Device, sequence: Number) -> Int {
  for edit kept in @uploads {
    if kept.sent.device != device or kept.sent.sequence != sequence { continue }
    kept.is_withdrawn = true
    return 204
  }

  404
}

pub fn Model.plots(self, stand: Stand) -> List<Sent> {
  counting = @uploads.filter(kept => kept.sent.stand == stand and not kept.is_withdrawn)
  counting.map(kept => kept.sent).sorted_by(sent => sent.plot.value)
}

// Returns the reply's status.
pub fn Model.put_aliases(edit self, aliases: Aliases) -> Int {
  for alias in aliases {
    if aliases.count(other => other.code == alias.code) > 1 { return 400 }
    if aliases.any(other => other.species == alias.code) { return 400 }
  }

  @aliases = aliases
  200
}

// The plot as it would have been sent by a crew that used no codes.
pub fn Model.without_codes(self, sent: Sent) -> Sent {
  trees = sent.trees.map(((written, trunk)) => {
    (@aliases.first_where(alias => alias.code == written)?.species else written, trunk)
  })

  Sent { ..sent, trees }
}

pub fn Model.highest_sequence(self, device: Device) -> Int? {
  @uploads.filter(kept => kept.sent.device == device).map(kept => kept.sent.sequence.value).max()
}

pub data ShownRow {
  species: Text?,
  diameter_class: Int?,
  trees_counted: Int,
  trees_per_acre: F64,
  trees_per_acre_se: F64?,
  basal_area_per_acre: F64,
  basal_area_per_acre_se: F64?,
}

pub data ShownTable { stand: Text, plots: Int, rows: List<ShownRow> }
pub ShownTable is Json

// Expects the rows of a stand with these plots, in order.
pub fn expect_rows(rows: [ShownRow], plots: [Sent]) {
  var at = 0
  for code in Species.all.map<Text?>(species => species.code) + [none] {
    for class in [some(0), some(12), some(102), none] {
      by_plot = plots.map(plot => plot.trees.filter(((species, trunk)) => {
        (code is none or code == species.code) and (class is none or class == trunk.class)
      }))

      count = by_plot.sum(trees => trees.size)
      if count == 0 and (code is not none or class is not none) { continue }

      var trees_per_acre = List<F64>(), basal_areas = List<F64>()
      for i, trees in by_plot {
        factor = plots[i].gauge.factor
        trees_per_acre.push(trees.sum(((_, trunk)) => factor / square_feet(trunk)))
        basal_areas.push(factor * F64(trees.size))
      }

      row = rows[at]
      expect row.species == code and row.diameter_class == class and row.trees_counted == count
      expect_figures(row.trees_per_acre, row.trees_per_acre_se, trees_per_acre)
      expect_figures(row.basal_area_per_acre, row.basal_area_per_acre_se, basal_areas)
      at += 1
    }
  }

  expect rows.size == at
}

pub fn square_feet(trunk: Trunk) -> F64 { 3.141592653589793 * (trunk.inches / 24.0).powi(2) }

fn expect_figures(mean: F64, standard_error: F64?, by_plot: [F64]) {
  n = F64(by_plot.size)
  expect (mean - by_plot.sum() / n).abs() <= 0.000_501
  expect (standard_error is none) == (by_plot.size == 1)
  if standard_error is some(shown) {
    // The sample variance is half the mean squared difference between two plots.
    variance = by_plot.sum(a => by_plot.sum(b => (a - b) * (a - b))) / (2.0 * n * (n - 1.0))
    expect (shown - (variance / n).sqrt()).abs() <= 0.000_501
  }
}

// The lines that the sheet has under its headings, if it says the same as this JSON.
pub fn ShownTable.sheet_lines(self) -> List<Text> {
  @rows.map(row => {
    class = row.diameter_class.map(inches => "{inches}") else "All classes"
    "{row.species else "All species"},{class},{@plots},{row.trees_counted},"
      + "{cell(row.trees_per_acre)},{cell(row.trees_per_acre_se)},"
      + "{cell(row.basal_area_per_acre)},{cell(row.basal_area_per_acre_se)}"
  })
}

pub fn cell(figure: F64?) -> Text { figure.map(known => known.to_fixed(3)) else "" }
