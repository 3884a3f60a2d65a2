part of review

proof fn plan_saves(performance: Performance, plan: Plan) {
  require plan.suits(performance.plates())
  claim not is_doomed(performance.plates())

  fate.stays_within_periods(fate.at_start(performance.periods), performance.touches)
  if plan.routine.size > 0 {
    fate.plan_is_not_doomed(
      performance.periods,
      performance.plates(),
      plan.opening,
      plan.routine,
      0,
    )
  }
}
