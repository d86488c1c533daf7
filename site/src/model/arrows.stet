// The arrows on the plan, which show how new flooring gets from room to room.
import ./flooring { leads_to_closet, spreads_through }
import ./geometry { Side }
import ./plan { Opening, Plan }
import ./policy { Policy }

// An opening that new flooring passes through, and the way that it's heading.
pub data Arrow { opening: Opening, heading: Side }

// There's one on each opening that some patch's flooring spreads through.
pub fn of(plan: Plan, policy: Policy) -> List<Arrow> {
  reached = flooring.f2_and_f3_rooms(plan, policy)
  floored = reached + flooring.closets_off(plan, reached)
  plan.openings.filter_map(opening => {
    beside = floored.filter(it => it.box.overlaps(opening.run.widened(1)))
    from = try beside.first_where(a => beside.any(b => {
      spreads_through(policy, opening, a, b) or (reached.has(a) and leads_to_closet(opening, a, b))
    }))

    Arrow {
      opening,
      heading: try Side.all.first_where(side => from.box.edge(side).overlaps(opening.run)),
    }
  })
}
