// The plays of a shared license, which all of its clips draw on.
import ./account { Stage }
import ./license { Allowance, Grant }
import ./showing { Showing }

// A play is the showing that took it, so no showing can take two.
pub type Pool {
  pub readonly plays: Allowance,
  pub readonly aired: Set<Showing> = Set(),
  pub readonly planned: Set<Showing> = Set(),
}
  claim if @plays is :up_to(limit) { @aired.size + @planned.size <= limit }

// By the license's id.
pub type Pools = Map<Text, Pool>

pub fn Pool.new(plays: Allowance) -> Pool { Pool { plays } }

pub fn Pool.is_taken_by(self, showing: Showing, stage: Stage) -> Bool {
  if stage == :aired { @aired.has(showing) } else { @planned.has(showing) }
}

// The last play covers all the clips of the showing that took it.
pub fn Pool.has_play(self, showing: Showing, stage: Stage) -> Bool {
  @plays.has_more(@aired.size + @planned.size) or @is_taken_by(showing, stage)
}

pub fn Pool.charge(edit self, showing: Showing, stage: Stage) {
  require @has_play(showing, stage)

  if stage == :aired { @aired.add(showing) } else { @planned.add(showing) }
}

// The ids of those of the licenses that are shared, and have no play for the showing.
pub fn used_up(pools: Pools, licenses: [Grant], showing: Showing, stage: Stage) -> List<Text> {
  var ids = List<Text>()
  for grant in licenses {
    if grant.terms.counting == :shared and not pools[grant.id].has_play(showing, stage) {
      ids.push(grant.id)
    }
  }

  ids
}

// The same, but worked out afterward. A pool had no play for a showing if all of its plays have
// gone to showings before that one.
pub spec fn were_used_up(
  pools: Pools,
  licenses: [Grant],
  showing: Showing,
  stage: Stage,
) -> [Text] {
  licenses
    .filter(
      grant => grant.terms.counting == :shared
        and pools.get(grant.id) is some(pool)
        and pool.was_used_up(showing, stage)
    )
    .map(grant => grant.id)
}

pub spec fn Pool.was_used_up(self, showing: Showing, stage: Stage) -> Bool {
  @plays is :up_to(limit)
    and @aired.size + @planned.size >= limit
    and if stage == :aired {
      @planned.size == 0 and every other in @aired { other < showing }
    } else {
      every other in @planned { other < showing }
    }
}
