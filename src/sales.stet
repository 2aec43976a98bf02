// The office's routes for timber sales.
import error
import json { Json }
import server/http { Request, Response, Staff }
import server/sheets
import server/verbs { Verbs }
import ./names { Name }
import ./paging { Page, PageQuery }
import ./sale_plots
import ./sale_report
import ./sheet { sheet_of }
import ./state { Closing, database, max_stands_per_sale, Sale, SaleStand, SaleStands, State }
import ./table_limits
import ./weighted { Acres }

pub fn add_routes(edit router: http.Router<Text>) {
  router.write("PUT /sales/:sale", put_sale)
  router.write("DELETE /sales/:sale", remove_sale)
  router.write("POST /sales/:sale/close", close_sale)
  router.read("GET /sales/:sale", show_sale)

  // The list needs as much as a table does, since it looks at each plot of each closed sale.
  router.with(table_limits.route_options, group => {
    group.read("GET /sales", list_sales)
    group.read("GET /sales/:sale/table", show_table)
    group.read("GET /sales/:sale/table.csv", download_table)
  })
}

data SaleView { sale: Text, stands: List<SaleStand>, closed_at: Moment?, out_of_date: Bool }
SaleView is Json { writes_null = true }

fn view_of(state: State, name: Str, sale: Sale) -> SaleView {
  SaleView {
    sale: name,
    stands: sale.stands,
    closed_at: sale.closing?.closed_at,
    out_of_date: sale_plots.is_out_of_date(state, sale),
  }
}

fn sale_named(state: State, name: Str) -> Sale {
  state.sales.get(name) else fail error.not_found("there's no such sale")
}

fn refuse_if_closed(state: State, name: Str) {
  if state.sales.get(name)?.closing is not none {
    fail error.conflict("that sale is closed", code: "sale_closed")
  }
}

data SentStand { stand: Name, acres: Acres }

type SentStands = List<SentStand> where 1 <= it.size <= max_stands_per_sale

data SentSale is Json { stands: SentStands }

fn SentSale.to_sale(self) -> Sale {
  named = @stands.map(sent => SaleStand { stand: names.canonical(sent.stand), acres: sent.acres })
  in_order = SaleStands.of(named.sorted_by(each => each.stand))
  Sale { stands: error.check_field("stands", in_order, "can't have a stand twice") }
}

fn put_sale(caller: Staff<Text>, request: Request, sale: Str, sent: SentSale) -> Response {
  name = names.canonical(names.checked("sale", sale))
  new_sale = sent.to_sale()
  database.write(request, caller, (state, _) => {
    refuse_if_closed(state, name)
    status: u16 = if state.sales.has(name) { 200 } else { 201 }
    state.sales.put(name, new_sale)
    http.json_of(status, view_of(state, name, new_sale))
  })
}

fn remove_sale(caller: Staff<Text>, request: Request, sale: Name) -> Response {
  name = names.canonical(sale)
  database.write(request, caller, (state, _) => {
    _ = sale_named(state, name)
    refuse_if_closed(state, name)
    state.sales.remove(name)
    http.empty(204)
  })
}

fn close_sale(caller: Staff<Text>, request: Request, sale: Name) -> Response {
  name = names.canonical(sale)
  database.write(request, caller, (state, tx) => {
    close(edit state, name, tx.now)
    http.json_of(200, view_of(state, name, sale_named(state, name)))
  })
}

fn close(edit state: State, name: Str, now: Moment) {
  spec before = (old state).sales.row(name)
  claim if before?.closing is not none { succeeds }
  claim if fails or before?.closing is not none { identical(state, old state) }

  // An open sale is closed with the uploads that count at that moment, and the aliases.
  claim if succeeds and before is some(sale) and sale.closing is none {
    state.sales.row(name) is some(closed)
      and closed.stands == sale.stands
      and closed.closing is some(closing)
      and closing.closed_at == now
      and closing.aliases == (old state).aliases()
      and sale_plots.is_cruise_of(closing.stands, old state, sale.stands)
  }

  claim identical(state.uploads, (old state).uploads)

  sale = sale_named(state, name)
  if sale.closing is not none { return }
  closing = Closing {
    closed_at: now,
    stands: sale_plots.stands_with_uploads(state, sale.stands),
    aliases: state.aliases(),
  }

  state.sales.put(name, Sale { ..sale, closing })
}

fn show_sale(_: Staff<Text>, request: Request, sale: Name) -> SaleView {
  name = names.canonical(sale)
  database.read(request, state => view_of(state, name, sale_named(state, name)))
}

fn list_sales(_: Staff<Text>, request: Request, query: PageQuery) -> Page<SaleView> {
  database.read(request, state => {
    page =
      state.sales.all().page(query.from, query.limit, (name, sale) => view_of(state, name, sale))
    Page { items: page.items, next: page.next }
  })
}

fn show_table(_: Staff<Text>, request: Request, sale: Name) -> Response {
  name = names.canonical(sale)
  database.read(request, state => {
    found = sale_report.table_of(state, name, sale_named(state, name))
    http.json(200, sale_report.json_of(found))
  })
}

fn download_table(_: Staff<Text>, request: Request, sale: Name) -> Response {
  name = names.canonical(sale)
  database.read(request, state => {
    found = sale_report.table_of(state, name, sale_named(state, name))
    sheets.download("{name}-sale-table.csv", sheet_of(found))
  })
}
