// The crowd's run through the current plan.
import ../rules/clock { day, run_days }
import ../rules/crowd
import ../rules/report { Report }
import ../rules/verdict { Tolerance }
import ./design

live members = crowd.invent(1)

pub live report = Report(design.current, @members, Tolerance {}, run_days * day)
