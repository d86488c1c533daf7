// What the adjuster is looking at and pointing to. None of it is saved.
import ../model/estimate { Heading, heading_of }
import ./store

// The line of the estimate that the pointer or the focus is on.
pub var traced: Heading? = none

// The material that makes up that line, which the drawings light up.
pub live traced_parts =
  store.ledger.entries.filter(it => @traced == heading_of(store.plan, it)).map(it => it.part)

pub fn trace_line(heading: Heading?) { @traced = heading }
