// Makes a plan for the surveyed processes out of my options.
import io
import ./apply { Changes, Outcome }
import ./budget { Budget }
import ./change { Target }
import ./filter { essential }
import ./goal { Goal }
import ./measured { Measured }
import ./messages { Messages }
import ./planner { Candidate }
import ./process { Identity, Settings }
import ./report
import ./roster { Roster, own_limit }
import ./survey { Survey }
import ./warnings

pub data Plan {
  roster: Roster,
  chosen: List<Settings>,  // one for each planned process
  budget: Budget,
  surveyed: List<Identity>,
  covers_children: Bool,
} where chosen.size == roster.planned.size

pub data NothingFits { explanation: Text }

// Rules 1, 2 and 10, in terms of the options and of the estimates before any headroom.
spec fn Plan.is_safe(self, goal: Goal) -> Bool {
  0 <= @budget.bytes <= goal.budget.bytes
    and @budget.crashes == goal.crashes
    and @budget.holds_any_crash(
      @chosen.map(settings => Int(settings.limit)) + @roster.passed_over.map(each => Int(each.room))
    )
    and every at, member in @roster.planned { is_safe_for(member.measured, @chosen[at], goal) }
    and every each in @roster.passed_over { is_within_max_limit(each.room, goal) }
}

spec fn is_safe_for(measured: Measured, chosen: Settings, goal: Goal) -> Bool {
  chosen.filter.has(:private_anon)
    and chosen.limit % measured.estimates.page_size == 0
    and measured.estimates.under(chosen.filter) + goal.headroom.bytes
      <= chosen.limit
      <= own_limit(measured)
    and is_within_max_limit(chosen.limit, goal)
}

pub spec fn is_within_max_limit(limit: Int, goal: Goal) -> Bool {
  if goal.max_limit is some(most) { limit <= most.bytes } else { true }
}

spec fn held_to_max_limit(bytes: u64, goal: Goal) -> u64 {
  if goal.max_limit is some(most) { min(bytes, u64(most.bytes)) } else { bytes }
}

// Whether `candidates` are the planned processes with their headroom, and then a dump of fixed size
// for each that's passed over.
spec fn stand_for(candidates: [Candidate], roster: Roster, goal: Goal) -> Bool {
  candidates.size == roster.planned.size + roster.passed_over.size
    and every at, member in roster.planned {
      candidates[at].estimates == member.needs
        and candidates[at].ceiling == held_to_max_limit(own_limit(member.measured), goal)
    }
    and every at, each in roster.passed_over {
      candidates[roster.planned.size + at].is_fixed(each.room, each.member.needs.page_size)
    }
}

pub fn Plan.make(survey: Survey, goal: Goal, edit messages: Messages) -> Plan {
  proved require survey.is_monotonic()
  claim if succeeds { result.is_safe(goal) }

  // The planner gets my options, and my processes as they were measured.
  claim before planner.make(candidates, budget, ranking) {
    last Roster.of returned roster
      and roster.max_limit == held_to_max_limit(process.unlimited, goal)
      and roster.is_drawn_from(survey, goal.headroom.bytes)
      and stand_for(candidates, roster, goal)
      and ranking == goal.rank.kinds
      and budget.crashes == goal.crashes
      and budget.servers == (if survey.covers_children { survey.listed.size } else { 0 })
      and last usable_bytes(given, _) returned bytes
      and given == goal
      and budget.bytes == bytes
  }

  // The plan is the planner's answer, for those same processes.
  claim (fails NothingFits) == (planner.make failed _)
  claim if succeeds {
    last planner.make(_, given, _) returned chosen
      and result.budget == given
      and result.chosen == chosen[..result.chosen.size]
      and last Roster.of returned roster
      and result.roster == roster
  }

  claim if succeeds {
    result.roster.is_drawn_from(survey, goal.headroom.bytes)
      and result.roster.max_limit == held_to_max_limit(process.unlimited, goal)
      and result.surveyed == (survey.listed + survey.descendants).map(each => each.identity())
      and result.covers_children == survey.covers_children
  }

  // I'm told of each that's passed over, even if nothing fits.
  claim before planner.make(_, _, _) {
    last Roster.of returned roster and every each in roster.passed_over {
      report.passed_over(each.member, roster.max_limit) called
    }
  }

  roster = Roster.of(survey, goal.headroom.bytes, goal.highest_limit())
  for each in roster.passed_over {
    messages.warn(report.passed_over(each.member, roster.max_limit))
  }

  budget = Budget {
    bytes: usable_bytes(goal, edit messages),
    crashes: goal.crashes,
    servers: survey.servers(),
  }

  var chosen = planner.make(roster.candidates(), budget, goal.rank.kinds) catch shortfall {
    fail NothingFits { explanation: report.shortfall(roster, budget, shortfall) }
  }

  spec whole = chosen
  prove every at, each in roster.passed_over { whole[roster.planned.size + at].limit == each.room }
  prove every each in roster.passed_over { is_within_max_limit(each.room, goal) }
  prove budget.bytes <= goal.budget.bytes
  chosen.truncate(roster.planned.size)
  prove whole.map(settings => Int(settings.limit))
    == chosen.map(settings => Int(settings.limit)) + roster.passed_over.map(each => Int(each.room))
  for warning in warnings.find(roster, budget, goal.rank.kinds, chosen, survey.covers_children) {
    messages.warn(warning)
  }

  Plan {
    roster,
    chosen,
    budget,
    surveyed: survey.identities(),
    covers_children: survey.covers_children,
  }
}

fn usable_bytes(goal: Goal, edit messages: Messages) -> Int {
  claim if succeeds {
    if goal.disk is some(disk) {
      last FileInfo.disk_space(folder) returned :ok(space)
        and folder == disk.path()
        and result == min(goal.budget.bytes, space.available)
    } else {
      result == goal.budget.bytes
    }
  }

  disk = goal.disk else return goal.budget.bytes
  space = match FileInfo.disk_space(disk.path()) {
    :ok(found) => found
    :failed(reason) => fail io.error(disk.path(), reason)
  }

  if space.available >= goal.budget.bytes { return goal.budget.bytes }
  messages.warn("the budget is lowered to the {report.size(space.available)} that's free in {disk}")
  space.available
}

// Whether the settings that were measured will do in place of the chosen ones.
pub fn Plan.is_served(self) -> Bool {
  require @roster.size() > 0
  claim result == planner.serves(
    @roster.candidates(),
    @budget,
    @roster.max_limit,
    @roster.with_rooms(@roster.planned.map(member => member.measured.settings)),
    @roster.with_rooms(@chosen),
  )

  current = @roster.planned.map(member => member.measured.settings)
  planner.still_serves(
    @roster.candidates(),
    @budget,
    @roster.max_limit,
    @roster.with_rooms(current),
    @roster.with_rooms(@chosen),
  )
}

// Whether `changes` give each planned process its chosen settings, and have no other target.
pub spec fn Plan.calls_for(self, changes: Changes) -> Bool {
  changes.surveyed == @surveyed
    and changes.covers_children == @covers_children
    and changes.targets.size == @roster.planned.size
    and every at, target in changes.targets {
      target.identity == @roster.planned[at].measured.identity()
        and target.is_listed == (at < @roster.listed)
        and target.needs == @roster.planned[at].needs
        and target.original == @roster.planned[at].measured.settings
        and target.planned == @chosen[at]
    }
}

pub fn Plan.changes(self) -> Changes {
  claim @calls_for(result)

  targets = List.filled_by(@chosen.size, at => {
    member = @roster.planned[at]
    Target {
      identity: member.measured.identity(),
      is_listed: at < @roster.listed,
      needs: member.needs,
      original: member.measured.settings,
      planned: @chosen[at],
    }
  })

  Changes { targets, surveyed: @surveyed, covers_children: @covers_children }
}

// Warns of the processes that didn't get their part, and returns the table.
pub fn Plan.describe(self, outcome: Outcome, edit messages: Messages) -> Text {
  claim before report.choices(roster, budget, chosen, _) {
    roster == @roster and budget == @budget and chosen == @chosen
  }

  for pid in outcome.exited { messages.warn("process {pid} has exited meanwhile") }
  for capped in outcome.capped {
    if capped.target.needs.under(essential) > capped.hard_limit {
      messages.warn(report.capped_too_low(capped))
    }
  }

  report.choices(@roster, @budget, @chosen, outcome)
}
