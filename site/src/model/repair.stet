// A plan, with the repair that it needs under the company's rules. They're kept in one value so
// that the page can't read a ledger against some other plan, which might not have its rooms or
// patches.
import ./estimate { Heading, Lines, Quantity, Trade }
import ./job { Job }
import ./ledger { Ledger, Part }
import ./plan { Plan }
import ./policy { Policy }
import ./scope
import ./surfaces { is_on_plan }

pub type Repair {
  pub readonly plan: Plan,
  pub readonly policy: Policy,
  pub readonly ledger: Ledger,
  pub readonly lines: Lines,
}
  claim every entry in @ledger.entries {
    is_on_plan(@plan, entry.part) and @plan.patch(entry.cause.patch) is not none
  }

  // Every line is under one of the plan's rooms, and names one of its patches.
  claim every line in @lines.all {
    @plan.room(line.heading.room) is not none and @plan.patch(line.heading.cause.patch) is not none
  }

pub fn Repair.of(job: Job) -> Repair {
  claim result.plan == job.plan and result.policy == job.policy
  claim result.ledger == scope.of(job.plan, job.policy)
  claim result.lines == estimate.lines(job.plan, result.ledger)
  claim never panics

  (plan, policy) = (job.plan, job.policy)
  ledger = scope.of(plan, policy)
  Repair { plan, policy, lines: estimate.lines(plan, ledger), ledger }
}

// The material that makes up a line.
pub fn Repair.parts_under(self, heading: Heading) -> List<Part> {
  claim never panics

  @ledger.entries.filter(it => estimate.heading_of(@plan, it) == heading).map(it => it.part)
}

// How much of a trade there is in the rooms with these ids. A replaced cabinet comes out too,
// though its line is in feet, so the cabinets that are out are counted in the ledger.
pub fn Repair.quantity_of(self, trade: Trade, rooms: [Int]) -> Quantity {
  claim never panics

  if trade != :cabinets {
    return @lines.filter(it => rooms.has(it.heading.room)).quantity_of(trade)
  }

  Quantity(@ledger.entries.count(it => it.part.surface is :cabinet(_) and rooms.has(it.part.room)))
}
