// Everything that the commands print, as text without a final newline.
import printf
import unicode { Align }
import ./apply { Abandoned, Outcome }
import ./budget { Budget }
import ./change { Capped }
import ./classes
import ./estimate { Estimates }
import ./filter { Filter, Kind }
import ./measured { Measured }
import ./planner { Shortfall }
import ./process { Pid, Settings, Snapshot }
import ./roster { Member, Roster }

const exbibyte = 1 << 60

pub fn size(bytes: i128) -> Text {
  if Int.of(bytes) is some(small) { return printf.format_size(small, :binary) }
  tenths = (bytes * 10 + exbibyte / 2) / exbibyte
  "{tenths / 10}.{tenths % 10} EiB"
}

fn with_commas(number: i128) -> Text {
  if Int.of(number) is some(small) { return small.with_commas() }
  "{with_commas(number / 1000)},{Int(number % 1000).zero_pad(3)}"
}

fn columns(rows: [List<Text>], alignments: [Align]) -> Text {
  unicode.format_table(rows, alignments).trim_end()
}

pub fn kinds() -> Text {
  var rows: List<List<Text>> = [["KIND", "BIT", "HOLDS"]]
  for kind in Kind.all { rows.push([kind.label, "{Int(kind)}", kind.description]) }
  columns(rows, [:left, :right])
}

pub fn regions(snapshot: Snapshot) -> Text {
  var rows: List<List<Text>> = [["ADDRESS", "SIZE", "CLASS", "NAME"]]
  for region in snapshot.regions {
    class = classes.classify(region, snapshot.dax_devices)
    rows.push([region.start.hex(1), size(region.size), class.label, region.name])
  }

  columns(rows, [:right, :right])
}

pub fn estimates(processes: [Measured]) -> Text {
  processes.map(each => estimate_by_kind(each)).join("\n\n")
}

fn estimate_by_kind(measured: Measured) -> Text {
  var rows: List<List<Text>> = [["FILTER", "DUMP", "CONTENTS"]]
  for kind in Kind.all {
    kept = filter.essential.adding(kind)
    contents = kept.kinds().map(each => each.label).join(" + ")
    rows.push([kept.hex(), size(measured.estimates.under(kept)), contents])
  }

  everything = Filter.of_kinds(Kind.all)
  current = measured.settings.filter
  rows.push([everything.hex(), size(measured.estimates.under(everything)), "everything"])
  rows.push([current.hex(), size(measured.estimates.under(current)), "the current filter"])
  var text = "{measured.pid} ({measured.name}), core size limit: {limit(measured.settings.limit)}\n"
    + columns(rows, [:left, :right])
  reserved = measured.estimates.reserved
  if reserved > 0 {
    text.add("\nReserved space may add up to {size(reserved)} of holes to a dump's length.")
  }

  text
}

fn limit(bytes: u64) -> Text { Int.of(bytes).map(finite => size(finite)) else "unlimited" }

pub fn all_filters(processes: [Measured]) -> Text {
  var text = "PID\tFILTER\tBYTES"
  for measured in processes {
    for bits, bytes in measured.estimates.by_filter {
      text.add("\n{measured.pid}\t{Filter { bits: u16(bits) }.hex()}\t{bytes}")
    }
  }

  text
}

fn labels(listed: [Kind]) -> Text {
  if listed.is_empty() { "-" } else { listed.map(kind => kind.label).join(",") }
}

fn crash_count(roster: Roster, budget: Budget) -> Text {
  budget.crash_count(roster.size()).with_noun("crash", "crashes")
}

// A process has a row only if these are its settings, or were to be when it exited.
pub fn choices(roster: Roster, budget: Budget, chosen: [Settings], outcome: Outcome) -> Text {
  require chosen.size == roster.planned.size

  var rows: List<List<Text>> = [["PID", "NAME", "FILTER", "DUMP", "LIMIT", "KEEPS", "LEAVES OUT"]]
  var dumps = List<Size>()
  for at, member in roster.planned {
    kept = chosen[at].filter
    dump = member.needs.under(kept)
    dumps.push(dump)
    if outcome.is_capped(member.measured.identity()) { continue }

    left_out = Kind.all.filter(kind => member.needs.leaves_out(kept, kind))
    rows.push([
      "{member.measured.pid}",
      member.measured.name,
      kept.hex(),
      size(dump),
      limit(chosen[at].limit),
      labels(kept.kinds()),
      labels(left_out),
    ])
  }

  used = budget.worst_case(dumps + roster.passed_over.map(each => each.room))
  columns(rows, [:right, :left, :left, :right, :right])
    + "\nWorst case for {crash_count(roster, budget)}: {size(used)} of {size(budget.bytes)}."
}

fn short_by(bytes: i128) -> Text {
  "short by {size(bytes)} ({with_commas(bytes)} {if bytes == 1 { "byte" } else { "bytes" }})"
}

pub fn shortfall(roster: Roster, budget: Budget, found: Shortfall) -> Text {
  var text = "even stacks and heap alone don't fit, so nothing was changed"
  if found.needed > budget.bytes {
    text.add("\n  {crash_count(roster, budget)} could take {size(found.needed)}")
    text.add(", and the budget is {size(budget.bytes)}: {short_by(found.needed - budget.bytes)}")
  }

  for member in roster.planned {
    for bound in bounds(member, roster.max_limit) {
      if member.needs.under(filter.essential) <= bound.bytes { continue }
      text.add("\n  process {member.measured.pid} {need_beyond(member.needs, bound)}")
    }
  }

  text
}

data Bound { name: Text, bytes: u64 }

fn own_bound(bytes: u64) -> Bound {
  Bound { name: "its hard core limit or its file size limit", bytes }
}

fn bounds(member: Member, max_limit: u64) -> [Bound; 2] {
  [
    own_bound(member.measured.ceiling()),
    Bound { name: "--max-limit", bytes: member.needs.in_whole_pages(max_limit) },
  ]
}

fn need_beyond(needs: Estimates, bound: Bound) -> Text {
  needed = needs.under(filter.essential)
  missing = needed - Int(bound.bytes)
  "needs {size(needed)}, and {bound.name} is {limit(bound.bytes)}: {short_by(missing)}"
}

fn keeps_settings(pid: Pid, needs: Estimates, bound: Bound) -> Text {
  "process {pid} keeps its settings, and its dump may be cut short, since it "
    + need_beyond(needs, bound)
}

pub fn passed_over(member: Member, max_limit: u64) -> Text {
  [own, given] = bounds(member, max_limit)
  lowest = if own.bytes <= given.bytes { own } else { given }
  keeps_settings(member.measured.pid, member.needs, lowest)
}

// For a process whose hard limit turned out not to hold even its stacks and heap.
pub fn capped_too_low(capped: Capped) -> Text {
  keeps_settings(capped.target.identity.pid, capped.target.needs, own_bound(capped.hard_limit))
}

pub fn abandoned(failure: Abandoned) -> Text {
  var text = "can't change process {failure.cause.pid}: {failure.cause.reason}"
  if failure.unrestored.is_empty() { text.add("\n  every process has its old settings") }
  for trouble in failure.unrestored {
    text.add("\n  can't restore process {trouble.pid}: {trouble.reason}")
  }

  text
}
