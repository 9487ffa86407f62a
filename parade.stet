// Calls the units of a carnival parade out of their side streets.

import ./core/plan { Plan, PlanError }

// Refuses a plan that would break a rule even if everybody came on time.
export fn check_plan(plan: Plan) fails PlanError { plan.check() }
