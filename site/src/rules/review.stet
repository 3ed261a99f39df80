// Puts a plan through every step: the survey, the connections, the quantities and the balances.
import ./balance { Balance }
import ./bodies
import ./connection
import ./plan { Plan, Shape }
import ./survey { Survey }
import ./takeoff { Plot, Takeoff }

pub data Account { area: Shape, measured: Takeoff, balance: Balance }

// There's a plot for each patch.
pub data Review { survey: Survey, plots: List<Plot>, accounts: List<Account> }

pub fn Review.of(plan: Plan) -> Review {
  claim result.accounts.map(account => account.area) == plan.areas()

  // The plots are the patches of this plan's survey, in order.
  claim identical(result.survey, Survey.of(plan))
  claim result.plots.size == result.survey.patches.size and every i, plot in result.plots {
    plot.size == result.survey.patches[i].size and plot.ground == result.survey.patches[i].ground
  }

  // Today's water is small just if its body has less than 25 m² in its area.
  spec small = bodies.find_small(plan, result.survey)
  claim result.plots.map(plot => plot.is_small) == small
  claim bodies.marks_small_water(small, plan, result.survey)
  claim bodies.culverts_make_one_body(plan, result.survey)

  // A plot is connected only by a chain of joins back to its area's own water, and all the water
  // that's joined to a connected plot is connected too.
  claim result.plots.map(plot => plot.is_connected)
    == connection.find_connected(plan, result.survey, small)
  claim every i, plot in result.plots {
    if plot.is_connected { connection.reaches_own_water(plan, result.survey, small, i) }
  }

  claim every a, from in result.plots {
    every b, to in result.plots {
      if connection.can_flow(plan, result.survey, a, b) { from.is_connected == to.is_connected }
    }
  }

  // An area that's left with none of its own water gets no credit, whatever is dug in it or next
  // door.
  claim every account in result.accounts {
    connection.has_own_water(result.survey.patches, small, account.area.id)
      or account.balance.provided() == 0
  }

  // An area is only charged for cut-off water if some of its water is filled.
  claim every account in result.accounts {
    connection.has_filled_water(result.survey.patches, account.area.id)
      or account.measured.cut_off == 0
  }

  // A plan with nothing ticked has nothing at the ratios for ticked shapes.
  claim plan.shapes.any(shape => shape.is_ticked) or every account in result.accounts {
    account.measured.green_roof == 0 and account.measured.permeable_paving == 0
  }

  // Each area is judged on its own ground and its own levels.
  claim every account in result.accounts {
    account.measured == Takeoff.of(result.plots, result.survey.contacts, account.area.id)
      and account.balance == Balance.of(account.measured, plan.rules, account.area.levels)
  }

  // An area that isn't short gains at least what it loses, with no help from the rounding.
  claim every account in result.accounts {
    account.balance.shortfall() > 0
      or balance.exact_surplus(
        account.measured,
        plan.rules,
        min(account.area.levels.rise, account.area.levels.bank_height),
      ) >= 0
  }

  surveyed = Survey.of(plan)
  is_small = bodies.find_small(plan, surveyed)
  is_connected = connection.find_connected(plan, surveyed, is_small)
  plots = takeoff.plots_of(surveyed.patches, is_connected, is_small)
  prove plan.shapes.any(shape => shape.is_ticked) or plots.all(plot => not plot.ground.is_ticked)
  accounts = plan.areas().map(area => {
    measured = Takeoff.of(plots, surveyed.contacts, area.id)
    Account { area, measured, balance: Balance.of(measured, plan.rules, area.levels) }
  })

  Review { survey: surveyed, plots, accounts }
}

pub fn Review.account(self, area: Int) -> Account? {
  @accounts.first_where(account => account.area.id == area)
}

// The ground where this proposal has the last word, as no other one covers it.
pub fn Review.plots_changed_by(self, shape: Int) -> List<Plot> {
  @plots.filter(plot => plot.ground.changed_by == shape)
}
