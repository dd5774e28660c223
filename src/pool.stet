// The plays of a shared license, which all of its clips draw on.
import ./account { Stage }
import ./license { Allowance, Grant }
import ./showing { Showing }

// A play is the showing that took it, so no showing can take two.
pub type Pool {
  pub readonly plays: Allowance,
  pub readonly aired: Set<Showing> = Set(),
  pub readonly planned: Set<Showing> = Set(),
}
  claim if @plays is :up_to(limit) { @aired.size + @planned.size <= limit }

// By the license's id.
pub type Pools = Map<Text, Pool>

pub fn Pool.new(plays: Allowance) -> Pool { Pool { plays } }

pub fn Pool.is_taken_by(self, showing: Showing, stage: Stage) -> Bool {
  if stage == :aired { @aired.has(showing) } else { @planned.has(showing) }
}

// The last play covers all the clips of the showing that took it.
pub fn Pool.has_play(self, showing: Showing, stage: Stage) -> Bool {
  @plays.has_more(@aired.size + @planned.size) or @is_taken_by(showing, stage)
}

pub fn Pool.charge(edit self, showing: Showing, stage: Stage) {
  require @has_play(showing, stage)
  claim @is_after(old self, showing, stage, true)

  if stage == :aired { @aired.add(showing) } else { @planned.add(showing) }
}

// The ids of those of the licenses that are shared, and have no play for the showing.
pub fn find_used_up(pools: Pools, grants: [Grant], showing: Showing, stage: Stage) -> List<Text> {
  claim if every _, pool in pools { pool.ends_by(showing, stage) } {
    result == were_used_up(pools, grants, showing, stage)
  }

  var ids = List<Text>()
  for at, grant in grants {
    invariant if every _, pool in pools { pool.ends_by(showing, stage) } {
      ids == were_used_up(pools, grants[..at], showing, stage)
    }

    prove every _, pool in pools {
      if pool.ends_by(showing, stage) {
        pool.has_play(showing, stage) != pool.was_used_up(showing, stage)
      }
    } by {
      hindsight_agrees(pool, showing, stage)
    }

    if grant.terms.counting == :shared and not pools[grant.id].has_play(showing, stage) {
      ids.push(grant.id)
    }
  }

  ids
}

// The same, but worked out afterward. A pool had no play for a showing if all of its plays have
// gone to showings before that one.
pub spec fn were_used_up(pools: Pools, grants: [Grant], showing: Showing, stage: Stage) -> [Text] {
  grants
    .filter(
      grant => grant.terms.counting == :shared
        and pools.get(grant.id) is some(pool)
        and pool.was_used_up(showing, stage)
    )
    .map(grant => grant.id)
}

pub spec fn Pool.was_used_up(self, showing: Showing, stage: Stage) -> Bool {
  @plays is :up_to(limit)
    and @aired.size + @planned.size >= limit
    and if stage == :aired {
      @planned.size == 0 and every other in @aired { other < showing }
    } else {
      every other in @planned { other < showing }
    }
}

// Transmissions take their turns before plans.
pub spec fn is_earlier(a: Showing, a_stage: Stage, b: Showing, b_stage: Stage) -> Bool {
  if a_stage == b_stage { a < b } else { a_stage == :aired }
}

// No later showing than this one has taken a play.
pub spec fn Pool.ends_by(self, showing: Showing, stage: Stage) -> Bool {
  every other: Showing {
    every its_stage: Stage {
      if @is_taken_by(other, its_stage) { not is_earlier(showing, stage, other, its_stage) }
    }
  }
}

// The pool is as it `was`, but for the play that the showing has if it's charged. That makes no
// difference to the showings up to that one.
pub spec fn Pool.is_after(
  self,
  was: Pool,
  showing: Showing,
  stage: Stage,
  is_charged: Bool,
) -> Bool {
  @plays == was.plays and every other: Showing {
    every its_stage: Stage {
      @is_taken_by(other, its_stage)
          == (was.is_taken_by(other, its_stage)
            or (is_charged and other == showing and its_stage == stage))
        and (is_earlier(showing, stage, other, its_stage)
          or @was_used_up(other, its_stage) == was.was_used_up(other, its_stage))
    }
  }
}

proof fn hindsight_agrees(pool: Pool, showing: Showing, stage: Stage) {
  require pool.ends_by(showing, stage)
  claim pool.has_play(showing, stage) != pool.was_used_up(showing, stage)
}
