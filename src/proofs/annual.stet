// Proves that buying a missing pair can never lower a figure.
part of annual

// Says that `later` has every loss that `first` has, and may have more.
pub spec fn only_fills_gaps(first: Coverage, later: Coverage) -> Bool {
  identical(first.study, later.study) and every building in 0..first.study.buildings.list.size {
    every storm, cell in row_of(first, building) {
      if cell is :loss(_) { row_of(later, building).get(storm) == cell }
    }
  }
}

proof fn weighted_loss_never_falls(first: [Cell], later: [Cell], rates: [Rate], count: Int) {
  require every storm in 0..count { totals.loss_in(first, storm) <= totals.loss_in(later, storm) }
  claim 0 <= weighted_loss(first, rates, count) <= weighted_loss(later, rates, count)

  if count > 0 { weighted_loss_never_falls(first, later, rates, count - 1) }
}

proof fn annual_loss_never_falls(first: Coverage, later: Coverage, basis: Basis, building: Int) {
  require only_fills_gaps(first, later)
  claim loss_at(building, first, basis) <= loss_at(building, later, basis)

  (first_row, later_row) = (row_of(first, building), row_of(later, building))
  weighted_loss_never_falls(first_row, later_row, basis.rates, first_row.size)
}

// Buying missing pairs lowers no figure, whether `buildings` is one building, a basin or the study.
pub proof fn buying_lowers_no_figure(
  first: Coverage,
  later: Coverage,
  basis: Basis,
  buildings: [Int],
  first_figures: Figures,
  later_figures: Figures,
) {
  require only_fills_gaps(first, later)
  require are_figures_of(first_figures, buildings, first, basis)
  require are_figures_of(later_figures, buildings, later, basis)
  claim first_figures.average.loss <= later_figures.average.loss
  claim every at, loss in first_figures.period_losses { loss <= later_figures.period_losses[at] }

  prove every at in buildings { loss_at(at, first, basis) <= loss_at(at, later, basis) } by {
    annual_loss_never_falls(first, later, basis, at)
  }

  prove every storm in 0..basis.rates.size {
    totals.loss_of(first, storm, buildings) <= totals.loss_of(later, storm, buildings)
  }

  (first_events, later_events) =
    (events_of(buildings, first, basis), events_of(buildings, later, basis))
  prove every at, loss in first_figures.period_losses {
    loss <= later_figures.period_losses[at]
  } by {
    periods.more_is_never_less(
      first_events,
      later_events,
      basis.periods[at],
      loss,
      later_figures.period_losses[at],
    )
  }
}
