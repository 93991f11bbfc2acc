// Things that this program doesn't change, and that can keep a good plan from giving good dumps.
import io
import ./budget { Budget, Crashes }
import ./filter { Filter, Kind }
import ./process { Settings }
import ./report
import ./roster { Member, Roster }

pub fn find(
  roster: Roster,
  budget: Budget,
  ranking: [Kind],
  chosen: [Settings],
  covers_children: Bool,
) -> List<Text> {
  require chosen.size == roster.planned.size

  crashes = budget.crashes
  var found = List<Text>()
  destination = about_destination(crashes) catch e {
    some("can't tell where dumps go: {e.unquoted()}")
  }

  if destination is some(warning) { found.push(warning) }

  // With --children, this happens only in `watch`, once every listed process has exited.
  if crashes > budget.crash_count(roster.size()) {
    sharers = "{roster.size()} {if covers_children { "still running" } else { "listed" }}"
    found.push("--crashes is {crashes}, but the budget is shared only among the {sharers}")
  }

  for at, member in roster.planned {
    if about_file_size(member, chosen[at].filter) is some(warning) { found.push(warning) }
    if member.measured.is_undumpable {
      found.push(
        "process {member.measured.pid} is marked as not dumpable, so it may leave no dump (see fs.suid_dumpable)"
      )
    }
  }

  if about_read_only(roster, ranking, chosen) is some(warning) { found.push(warning) }
  if about_holes(roster, budget, chosen) is some(warning) { found.push(warning) }

  found
}

// The plan keeps the estimate within this limit, but not the reserved space.
fn about_file_size(member: Member, kept: Filter) -> Text? {
  limit = try Int.of(member.measured.file_size_limit)
  longest = member.needs.longest_dump(kept)
  if longest <= limit { return none }
  "the dump of process {member.measured.pid} may be cut short, since reserved space could make it "
    + "{report.size(longest)} long, and its file size limit is {report.size(limit)}"
}

// Workers tend to be alike, so this names only the largest region, in the first process to have it.
fn about_read_only(roster: Roster, ranking: [Kind], chosen: [Settings]) -> Text? {
  ranked = Filter.of_kinds(ranking)
  var warning: Text? = none, largest = 0
  for at, member in roster.planned {
    for share in member.measured.read_only_shares {
      is_missed = share.meant.is_dumped(ranked) and not share.class.is_dumped(chosen[at].filter)
      if is_missed and share.size > largest {
        largest = share.size
        warning = "shared memory that was opened read-only is dumped only as {share.class.label}, "
          + "so some is left out, such as {report.size(share.size)} in process {member.measured.pid}"
      }
    }
  }

  warning
}

// Holes don't count toward a size limit, so the limits don't bound the dumps' lengths.
fn about_holes(roster: Roster, budget: Budget, chosen: [Settings]) -> Text? {
  lengths =
    List.filled_by(chosen.size, at => roster.planned[at].needs.longest_dump(chosen[at].filter))
  longest = budget.worst_case(lengths + roster.passed_over.map(each => each.longest_dump()))
  if longest <= budget.bytes { return none }
  "the dumps could be {report.size(longest)} long in all, so they may fit only on a disk that keeps holes"
}

fn about_destination(crashes: Crashes) -> Text? {
  pattern = io.read("/proc/sys/kernel/core_pattern").utf8_lossy()
  uses_pid = io.read_text("/proc/sys/kernel/core_uses_pid").trim() != "0"
  about_pattern(pattern.trim_suffix("\n"), uses_pid, crashes)
}

fn about_pattern(pattern: Str, uses_pid: Bool, crashes: Crashes) -> Text? {
  if pattern.starts_with("|") or pattern.starts_with("@") {
    return "kernel.core_pattern hands dumps to a program, so size limits hold only if it honors them"
  }

  specifiers = pattern.replace("%%", "")
  if uses_pid or ["%p", "%P", "%i", "%I"].any(id => specifiers.contains(id)) { return none }
  if pattern.is_empty() {
    return "kernel.core_pattern is empty, so no dumps are written"
  }

  if crashes == 1 { return none }
  "kernel.core_pattern has no %p, so dumps may overwrite each other"
}

test "only a name that's different for each process suits several crashes" {
  expect about_pattern("/var/crash/%e.%p", false, 2) is none
  expect about_pattern("core", true, 2) is none
  expect about_pattern("core", false, 1) is none
  expect about_pattern(each("core", "core.%%p"), false, 2)?.contains("overwrite") == true
  expect about_pattern("", false, 1)?.contains("no dumps") == true
}
