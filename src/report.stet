// Everything that the commands print, as text without a final newline.
import printf
import unicode { Align }
import ./classes
import ./filter { Filter, Kind }
import ./measured { Measured }
import ./process { Snapshot }

fn size(bytes: Int) -> Text { printf.format_size(bytes, :binary) }

fn columns(rows: [List<Text>], alignments: [Align]) -> Text {
  unicode.format_table(rows, alignments).trim_end()
}

pub fn kinds() -> Text {
  var rows: List<List<Text>> = [["KIND", "BIT", "HOLDS"]]
  for kind in Kind.all { rows.push([kind.label, "{Int(kind)}", kind.description]) }
  columns(rows, [:left, :right])
}

pub fn regions(snapshot: Snapshot) -> Text {
  var rows: List<List<Text>> = [["ADDRESS", "SIZE", "CLASS", "NAME"]]
  for region in snapshot.regions {
    class = classes.classify(region, snapshot.dax_devices)
    rows.push([region.start.hex(1), size(region.size), class.label, region.name])
  }

  columns(rows, [:right, :right])
}

pub fn estimates(processes: [Measured]) -> Text {
  processes.map(each => estimate_by_kind(each)).join("\n\n")
}

fn estimate_by_kind(measured: Measured) -> Text {
  var rows: List<List<Text>> = [["FILTER", "DUMP", "CONTENTS"]]
  for kind in Kind.all {
    kept = filter.essential.adding(kind)
    contents = kept.kinds().map(each => each.label).join(" + ")
    rows.push([kept.hex(), size(measured.estimates.under(kept)), contents])
  }

  everything = Filter.of_kinds(Kind.all)
  current = measured.settings.filter
  rows.push([everything.hex(), size(measured.estimates.under(everything)), "everything"])
  rows.push([current.hex(), size(measured.estimates.under(current)), "the current filter"])
  "{measured.pid} ({measured.name}), core size limit: {limit(measured.settings.limit)}\n"
    + columns(rows, [:left, :right])
}

fn limit(bytes: u64) -> Text { Int.of(bytes).map(finite => size(finite)) else "unlimited" }

pub fn all_filters(processes: [Measured]) -> Text {
  var text = "PID\tFILTER\tBYTES"
  for measured in processes {
    for bits, bytes in measured.estimates.by_filter {
      text.add("\n{measured.pid}\t{Filter { bits: u16(bits) }.hex()}\t{bytes}")
    }
  }

  text
}
