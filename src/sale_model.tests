// A plain model of sales, for main.tests to compare with the server. It's written from NOTES.md,
// and uses nothing of the code's.
import format { Flat }
import json { Json }
import ./cruise_model { Model, Sent, ShownRow, Species, Stand, cell, square_feet }

pub table Area | acres: F64 {
  sliver       | 0.01
  small        | 2.5
  usual        | 33.33
  largest      | 10_000.0
}

pub type Stands = both(Area, Area) | one(Stand, Area)

fn Stands.in_order(self) -> List<(Stand, Area)> {
  match self {
    :both(first, second) => [(:north, first), (:north_2, second)]
    :one(stand, area) => [(stand, area)]
  }
}

pub fn Stands.body(self) -> Text {
  items = @in_order().reversed().map(((stand, area)) => {
    "\{\"stand\":\"{stand.path.upper_ascii()}\",\"acres\":{area.acres}}"
  })

  "\{\"stands\":[{items.join(",")}]}"
}

// A closed sale keeps a copy of the whole cruise as it was, with its aliases.
pub data Sale { stands: Stands? = none, at_closing: Model? = none }

// A reply's status, and its error if it has one.
pub type Outcome = (Int, Text?)

pub fn Sale.put(edit self, stands: Stands) -> Outcome {
  if @at_closing is not none { return (409, "sale_closed") }
  status = if @stands is none { 201 } else { 200 }
  @stands = stands
  (status, none)
}

pub fn Sale.remove(edit self) -> Outcome {
  if @stands is none { return (404, "not_found") }
  if @at_closing is not none { return (409, "sale_closed") }
  @stands = none
  (204, none)
}

pub fn Sale.close(edit self, now: Model) -> Outcome {
  outcome = @table_outcome(now)
  if outcome.0 == 200 and @at_closing is none { @at_closing = now }
  outcome
}

pub fn Sale.table_outcome(self, now: Model) -> Outcome {
  if @stands is none { return (404, "not_found") }
  is_cruised = @cruised(@at_closing else now).all(each => not each.plots.is_empty())
  if is_cruised { (200, none) } else { (409, "stand_not_cruised") }
}

pub fn Sale.is_out_of_date(self, now: Model) -> Bool {
  @at_closing is some(then) and @cruised(then) != @cruised(now)
}

data Cruised { name: Text, acres: F64, plots: List<Sent> }

fn Sale.cruised(self, cruise: Model) -> List<Cruised> {
  (@stands?.in_order() else []).map(((stand, area)) => {
    Cruised { name: stand.path, acres: area.acres, plots: cruise.plots(stand) }
  })
}

pub data ShownSaleRow {
  per_acre: Flat<ShownRow>,
  total_trees: Int,
  total_basal_area: F64,
  trees_error_percent: F64?,
  basal_area_error_percent: F64?,
}

pub data ShownStand { stand: Text, acres: F64, plots: Int }

pub data ShownSale {
  sale: Text,
  acres: F64,
  plots: Int,
  stands: List<ShownStand>,
  rows: List<ShownSaleRow>,
}

pub ShownSale is Json

pub fn Sale.expect_table(self, shown: ShownSale, now: Model) {
  cruise = @at_closing else now
  stands = @cruised(cruise)
  expect (shown.acres - stands.sum(each => each.acres)).abs() < 1e-9
  expect shown.plots == stands.sum(each => each.plots.size)
  expect shown.stands == stands.map(each => ShownStand {
    stand: each.name,
    acres: each.acres,
    plots: each.plots.size,
  })

  var at = 0
  for code in Species.all.map<Text?>(species => species.code) + [none] {
    for class in [some(0), some(12), some(102), none] {
      in_row = stands.map(each => Cruised {
        ..each,
        plots: each.plots.map(plot => only_trees_of(cruise.without_codes(plot), code, class)),
      })

      count = in_row.sum(each => each.plots.sum(plot => plot.trees.size))
      if count == 0 and (code is not none or class is not none) { continue }

      row = shown.rows[at].per_acre.value
      expect row.species == code and row.diameter_class == class and row.trees_counted == count
      expect_figures(shown.rows[at], in_row)
      at += 1
    }
  }

  expect shown.rows.size == at
}

fn only_trees_of(plot: Sent, code: Text?, class: Int?) -> Sent {
  trees = plot.trees.filter(((species, trunk)) => {
    (code is none or code == species.code) and (class is none or class == trunk.class)
  })

  Sent { ..plot, trees }
}

fn expect_figures(shown: ShownSaleRow, stands: [Cruised]) {
  row = shown.per_acre.value
  trees = figures(stands, plot => {
    plot.trees.sum(((_, trunk)) => plot.gauge.factor / square_feet(trunk))
  })

  expect_near(row.trees_per_acre, trees.mean)
  expect_near(row.trees_per_acre_se, trees.error)
  expect (F64(shown.total_trees) - trees.total).abs() <= 0.501
  expect_near(shown.trees_error_percent, trees.percent)

  basal_area = figures(stands, plot => plot.gauge.factor * F64(plot.trees.size))
  expect_near(row.basal_area_per_acre, basal_area.mean)
  expect_near(row.basal_area_per_acre_se, basal_area.error)
  expect_near(shown.total_basal_area, basal_area.total)
  expect_near(shown.basal_area_error_percent, basal_area.percent)
}

fn expect_near(shown: F64?, exact: F64?) {
  expect (shown is none) == (exact is none)
  if (shown, exact) is (some(a), some(b)) { expect (a - b).abs() <= 0.000_501 }
}

data Figures { mean: F64, total: F64, error: F64? = none, percent: F64? = none }

// From a printed table, for 1 to 6 degrees of freedom.
const t_values = [12.706, 4.303, 3.182, 2.776, 2.571, 2.447]

fn figures(stands: [Cruised], amount: fn(Sent) -> F64) -> Figures {
  acres = stands.sum(each => each.acres)
  mean = stands.sum(each => each.acres / acres * each.plots.sum(amount) / F64(each.plots.size))
  if stands.any(each => each.plots.size == 1) { return Figures { mean, total: mean * acres } }

  error = stands.sum(each => (each.acres / acres * error_of(each.plots.map(amount))).powi(2)).sqrt()
  t = t_values[stands.sum(each => each.plots.size) - stands.size - 1]
  percent = if mean == 0.0 { none } else { some(100.0 * t * error / mean) }
  Figures { mean, total: mean * acres, error, percent }
}

fn error_of(by_plot: [F64]) -> F64 {
  n = F64(by_plot.size)
  (by_plot.sum(a => by_plot.sum(b => (a - b) * (a - b))) / (2.0 * n * (n - 1.0)) / n).sqrt()
}

// The lines that the sheet has under its headings, if it says the same as this JSON.
pub fn ShownSale.sheet_lines(self) -> List<Text> {
  rows = @rows.map(row => row.per_acre.value)
  var lines = cruise_model.ShownTable { stand: @sale, plots: @plots, rows }.sheet_lines()
  for at, row in @rows {
    lines[at] += ",{@acres.to_fixed(2)},{row.total_trees},{cell(row.total_basal_area)},"
      + "{cell(row.trees_error_percent)},{cell(row.basal_area_error_percent)}"
  }

  lines
}
