// The crowd's run through the current plan.
import json { Json }
import storage
import ../rules/clock { day, run_days }
import ../rules/crowd
import ../rules/report { Report }
import ../rules/verdict { Tolerance }
import ./design

data Audience is Json { seed: u32 = 1, tolerance: Tolerance = Tolerance {} }

live audience = storage.slot("journeys.audience", Audience {})
live seed = @audience.value.seed
live members = crowd.invent(@seed)
live until = run_days * day

pub live tolerance = @audience.value.tolerance
pub live report = Report(design.logic, @members, @tolerance, @until)
pub live totals = @report.totals()

// How the same members fared before the latest change to the plan.
pub live earlier_totals =
  design.earlier_logic.map(earlier => { Report(earlier, @members, @tolerance, @until).totals() })

pub fn invent_new_members() { @audience.change(it => it.seed = it.seed +% 1) }

pub fn set_tolerance(chosen: Tolerance) { @audience.change(it => it.tolerance = chosen) }
