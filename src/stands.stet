// The office's routes for stands and their tables.
import json { Json }
import server/http { Request, Response, Staff }
import server/sheets
import server/verbs { Verbs }
import ./names { Name }
import ./paging { Page, PageQuery }
import ./sheet { sheet_of }
import ./stand_report
import ./state { database, PlotNumber, Sequence, State }
import ./table_limits
import ./tally { Factor, Tree }

pub fn add_routes(edit router: http.Router<Text>) {
  router.read("GET /stands", list_stands)
  router.read("GET /stands/:stand/plots", list_plots)
  router.with(table_limits.route_options, group => {
    group.read("GET /stands/:stand/table", show_table)
    group.read("GET /stands/:stand/table.csv", download_table)
  })
}

data StandView is Json { stand: Text, plots: Int }

// A stand has no row of its own, so this skips from one stand's plots to the next's.
fn list_stands(_: Staff<Text>, request: Request, query: PageQuery) -> Page<StandView> {
  database.read(request, state => {
    var items = List<StandView>(), last = copy query.from
    while stand_after(state, last) is some(stand) {
      if items.size == query.limit { return Page { items, next: last } }
      items.push(StandView { stand, plots: state.plot_count(stand) })
      last = stand
    }

    Page { items, next: none }
  })
}

fn stand_after(state: State, stand: Text) -> Text? {
  state.uploads.all_by(it => it.plot).after(stand).limit(1).values().first()?.upload.stand
}

data PlotView is Json {
  plot: PlotNumber,
  device: Text,
  sequence: Sequence,
  received_at: Moment,
  basal_area_factor: Factor,
  trees: List<Tree>,
}

fn list_plots(_: Staff<Text>, request: Request, stand: Name, query: PageQuery) -> Page<PlotView> {
  database.read(request, state => {
    plots = state.uploads.all_by(it => it.plot).under(names.canonical(stand))
    page = plots.page(query.from, query.limit, ((device, sequence), saved) => PlotView {
      plot: saved.upload.plot,
      device,
      sequence,
      received_at: saved.received_at,
      basal_area_factor: saved.upload.tally.factor,
      trees: saved.upload.tally.trees,
    })

    Page { items: page.items, next: page.next }
  })
}

// The JSON is written inside the read, where a long table doesn't hold up other requests.
fn show_table(_: Staff<Text>, request: Request, stand: Name) -> Response {
  database.read(
    request,
    state => http.json(200, stand_report.json_of(stand_report.table_of(state, stand))),
  )
}

fn download_table(_: Staff<Text>, request: Request, stand: Name) -> Response {
  database.read(request, state => {
    found = stand_report.table_of(state, stand)
    sheets.download("{found.stand}-stand-table.csv", sheet_of(found))
  })
}
