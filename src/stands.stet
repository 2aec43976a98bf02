// The office's routes for stands and their tables.
import error
import json { Json }
import server/http { Request, Staff }
import server/verbs { Verbs }
import ./estimate { Figure }
import ./names { Name }
import ./stand_table { Row }
import ./state { database, State }

pub fn add_routes(edit router: http.Router<Text>) {
  router.read("GET /stands/:stand/table", show_table)
}

// A species or a class that's none marks a total.
data TableRow {
  species: Text?,
  diameter_class: Int?,
  trees_counted: Int,
  trees_per_acre: Figure,
  trees_per_acre_se: Figure?,
  basal_area_per_acre: Figure,
  basal_area_per_acre_se: Figure?,
}

TableRow is Json { writes_null = true }

data Table is Json { stand: Text, plots: Int, rows: List<TableRow> }

fn table_row(row: Row) -> TableRow {
  TableRow {
    species: row.group.species,
    diameter_class: row.group.class,
    trees_counted: row.count,
    trees_per_acre: row.trees_per_acre.mean,
    trees_per_acre_se: row.trees_per_acre.standard_error,
    basal_area_per_acre: row.basal_area_per_acre.mean,
    basal_area_per_acre_se: row.basal_area_per_acre.standard_error,
  }
}

// The plots are read in the order of their numbers, so the order that they arrived in can't affect
// the rounding.
fn table_of(state: State, stand: Name) -> Table {
  name = names.canonical(stand)
  plots = state.uploads.all_by(it => it.plot).under(name).map(row => row.value().upload.tally)
  if plots.is_empty() { fail error.not_found("that stand has no plots") }
  Table { stand: name, plots: plots.size, rows: stand_table.rows(plots).map(table_row) }
}

fn show_table(_: Staff<Text>, request: Request, stand: Name) -> Table {
  database.read(request, state => table_of(state, stand))
}
