// The job, which is saved in the browser, and all that follows from it.
import storage
import ../model/estimate
import ../model/job { Job }
import ../model/policy { Policy }
import ../model/sample
import ../model/scope

live slot = storage.slot("repair-scope", sample_job())

pub live title = @slot.value.title
pub live policy = @slot.value.policy
pub live plan = @slot.value.plan
pub live ledger = scope.of(@plan, @policy)
pub live lines = estimate.lines(@plan, @ledger)

fn sample_job() -> Job {
  Job { title: "14 Alder Lane (sample)", plan: sample.house(), policy: Policy {} }
}
