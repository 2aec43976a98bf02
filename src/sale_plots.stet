// Which uploads count in a sale now. An open sale's table is made of those, closing saves them, and
// a closed sale is out of date while they differ from the ones that it saved.
import ./stand_plots { counts_in }
import ./state { CruisedStand, Sale, SaleStand, SaleStands, State, UploadId }
import ./table_limits { StandSize }

// Returns each stand with the uploads that count in it now, or fails if they can't make a table.
pub fn stands_with_uploads(state: State, stands: SaleStands) -> List<CruisedStand> {
  claim if succeeds { is_cruise_of(result, state, stands) }

  // No plot is counted in two stands.
  claim if succeeds {
    every at in 0..result.size {
      every earlier in 0..at {
        every id: UploadId {
          not (result[at].uploads.has(id) and result[earlier].uploads.has(id))
        }
      }
    }
  }

  table_limits.check_sale(stands.map(each => StandSize {
    stand: each.stand,
    plots: state.plot_count(each.stand),
    trees: state.tree_count(each.stand),
  }))

  stands.map(each => CruisedStand {
    stand: each.stand,
    acres: each.acres,
    uploads: stand_plots.uploads_of(state, each.stand),
  })
}

// Each stand keeps its acres, and has its uploads that aren't withdrawn, each once, and no others.
pub spec fn is_cruise_of(found: [CruisedStand], state: State, stands: [SaleStand]) -> Bool {
  found.size == stands.size and every at, each in stands {
    found[at].stand == each.stand
      and found[at].acres == each.acres
      and found[at].uploads.all_distinct(id => id)
      and is_current(found[at], state)
  }
}

spec fn is_current(cruise: CruisedStand, state: State) -> Bool {
  every id: UploadId { cruise.uploads.has(id) == counts_in(state, id, cruise.stand) }
}

pub fn is_out_of_date(state: State, sale: Sale) -> Bool {
  // An open sale never is, and a closed one is whenever its stands' uploads have changed.
  claim if sale.closing is none { not result }
  claim if sale.closing is some(closing) and not result {
    every each in closing.stands { is_current(each, state) }
  }

  closing = sale.closing else return false

  // Counting first keeps this quick, however much the stands have grown.
  closing.stands.any(each => {
    state.plot_count(each.stand) != each.uploads.size
      or stand_plots.uploads_of(state, each.stand) != each.uploads
  })
}
