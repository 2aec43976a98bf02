// A plain model of sales, for the drawn runs to compare with the server. It's written from
// NOTES.md, and uses nothing of the code's.
import format { Flat }
import json { Json }
import ./cruise_model { Model, Outcome, Stand, cell }
import ./table_model { PlainPlot, ShownRow, expect_near }

pub table Area | acres: F64 {
  sliver       | 0.01
  small        | 2.5
  usual        | 33.33
  largest      | 10_000.0
}

pub type Stands = both(Area, Area) | one(Stand, Area)

fn Stands.in_order(self) -> List<(Stand, Area)> {
  match self {
    :both(first, second) => [(:north, first), (:north_2, second)]
    :one(stand, area) => [(stand, area)]
  }
}

pub fn Stands.body(self) -> Text {
  items = @in_order().reversed().map(((stand, area)) => {
    "\{\"stand\":\"{stand.path.upper_ascii()}\",\"acres\":{area.acres}}"
  })

  "\{\"stands\":[{items.join(",")}]}"
}

// A closed sale keeps a copy of the whole cruise as it was, with its aliases.
pub data Sale { stands: Stands? = none, at_closing: Model? = none }

pub fn Sale.put(edit self, stands: Stands) -> Outcome {
  if @at_closing is not none { return (409, "sale_closed") }
  status = if @stands is none { 201 } else { 200 }
  @stands = stands
  (status, none)
}

pub fn Sale.remove(edit self) -> Outcome {
  if @stands is none { return (404, "not_found") }
  if @at_closing is not none { return (409, "sale_closed") }
  @stands = none
  (204, none)
}

pub fn Sale.close(edit self, now: Model) -> Outcome {
  outcome = @table_outcome(now)
  if outcome.0 == 200 and @at_closing is none { @at_closing = now }
  outcome
}

pub fn Sale.table_outcome(self, now: Model) -> Outcome {
  if @stands is none { return (404, "not_found") }
  is_cruised = @cruised(@at_closing else now).all(each => not each.plots.is_empty())
  if is_cruised { (200, none) } else { (409, "stand_not_cruised") }
}

pub fn Sale.is_out_of_date(self, now: Model) -> Bool {
  then = @at_closing else return false
  (@stands?.in_order() else []).any(((stand, _)) => then.plots(stand) != now.plots(stand))
}

data Cruised { name: Text, acres: F64, plots: List<PlainPlot> }

fn Sale.cruised(self, cruise: Model) -> List<Cruised> {
  (@stands?.in_order() else []).map(((stand, area)) => {
    Cruised { name: stand.path, acres: area.acres, plots: cruise.table_plots(stand) }
  })
}

pub data ShownSaleRow {
  per_acre: Flat<ShownRow>,
  total_trees: Int,
  total_basal_area: F64,
  trees_error_percent: F64?,
  basal_area_error_percent: F64?,
}

pub data ShownStand { stand: Text, acres: F64, plots: Int }

pub data ShownSale {
  sale: Text,
  acres: F64,
  plots: Int,
  stands: List<ShownStand>,
  rows: List<ShownSaleRow>,
}

pub ShownSale is Json

pub fn Sale.expect_table(self, shown: ShownSale, now: Model) {
  stands = @cruised(@at_closing else now)
  expect (shown.acres - stands.sum(each => each.acres)).abs() < 1e-9
  expect shown.plots == stands.sum(each => each.plots.size)
  expect shown.stands == stands.map(each => ShownStand {
    stand: each.name,
    acres: each.acres,
    plots: each.plots.size,
  })

  rows = shown.rows.map(row => row.per_acre.value)
  table_model.expect_keys_and_counts(rows, stands.flat_map(each => each.plots))
  for row in shown.rows { expect_figures(row, stands) }
}

fn expect_figures(shown: ShownSaleRow, stands: [Cruised]) {
  row = shown.per_acre.value
  in_row = stands.map(each => Cruised { ..each, plots: row.key().narrow(each.plots) })
  trees = figures(in_row, table_model.trees_per_acre)
  expect_near(row.trees_per_acre, trees.mean)
  expect_near(row.trees_per_acre_se, trees.error)
  expect (F64(shown.total_trees) - trees.total).abs() <= 0.501
  expect_near(shown.trees_error_percent, trees.percent)

  basal_area = figures(in_row, table_model.basal_area)
  expect_near(row.basal_area_per_acre, basal_area.mean)
  expect_near(row.basal_area_per_acre_se, basal_area.error)
  expect_near(shown.total_basal_area, basal_area.total)
  expect_near(shown.basal_area_error_percent, basal_area.percent)
}

data Figures { mean: F64, total: F64, error: F64? = none, percent: F64? = none }

// From a printed table, for 1 to 6 degrees of freedom.
const t_values = [12.706, 4.303, 3.182, 2.776, 2.571, 2.447]

fn figures(stands: [Cruised], amount: fn(PlainPlot) -> F64) -> Figures {
  acres = stands.sum(each => each.acres)
  mean = stands.sum(each => each.acres / acres * table_model.mean(each.plots.map(amount)))

  var variance = 0.0
  for each in stands {
    own_error = table_model.standard_error(each.plots.map(amount))
      else return Figures { mean, total: mean * acres }
    variance += (each.acres / acres * own_error).powi(2)
  }

  error = variance.sqrt()
  t = t_values[stands.sum(each => each.plots.size) - stands.size - 1]
  percent = if mean == 0.0 { none } else { some(100.0 * t * error / mean) }
  Figures { mean, total: mean * acres, error, percent }
}

// The lines that the sheet has under its headings, if it says the same as this JSON.
pub fn ShownSale.sheet_lines(self) -> List<Text> {
  rows = @rows.map(row => row.per_acre.value)
  var lines = cruise_model.ShownTable { stand: @sale, plots: @plots, rows }.sheet_lines()
  for at, row in @rows {
    lines[at] += ",{@acres.to_fixed(2)},{row.total_trees},{cell(row.total_basal_area)},"
      + "{cell(row.trees_error_percent)},{cell(row.basal_area_error_percent)}"
  }

  lines
}
