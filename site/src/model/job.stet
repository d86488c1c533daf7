// All that's saved: one claim's plan, and the rules that it's scoped under.
import json { Json }
import ./faults
import ./plan { Plan }
import ./policy { Policy }

pub data Job { title: Text, plan: Plan, policy: Policy }
  where faults.first_fault(plan) is none, "holds a plan that can't be built"

pub Job is Json
