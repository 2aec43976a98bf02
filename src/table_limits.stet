// How large a table may be, whether it's a stand's or a sale's, and what a request for one may use.
import error
import server/http

// These keep a table small enough to work out in one request. A real stand has some hundreds of
// plots at most. A stand is held to them as it's uploaded, and a sale when its table is asked for.
pub const max_plots = 10_000
pub const max_trees = 100_000

// A table with that many trees can have 200,000 rows.
pub const route_options = http.Options { cpu: 20s, memory: 1 << 30 }

pub data StandSize { stand: Text, plots: Int, trees: Int }

// Fails unless a sale of these stands can have a table.
pub fn check_sale(sizes: [StandSize]) {
  claim succeeds
    == (sizes.all(each => each.plots != 0)
      and sizes.sum(each => each.plots) <= 10_000
      and sizes.sum(each => each.trees) <= 100_000)

  if sizes.first_where(each => each.plots == 0) is some(bare) {
    // A stand's name is plain, so it's safe in a message and in the log.
    message = error.any_text("stand {bare.stand} has no plots")
    fail error.conflict(message, code: "stand_not_cruised")
  }

  if sizes.sum(each => each.plots) > max_plots or sizes.sum(each => each.trees) > max_trees {
    fail error.conflict("that sale has too many plots or trees", code: "sale_too_large")
  }
}
