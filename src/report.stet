// Everything that the commands print, as text without a final newline.
import printf
import unicode { Align }
import ./classes
import ./filter { Kind }
import ./process { Snapshot }

fn size(bytes: Int) -> Text { printf.format_size(bytes, :binary) }

fn columns(rows: [List<Text>], alignments: [Align]) -> Text {
  unicode.format_table(rows, alignments).trim_end()
}

pub fn kinds() -> Text {
  var rows: List<List<Text>> = [["KIND", "BIT", "HOLDS"]]
  for kind in Kind.all { rows.push([kind.label, "{Int(kind)}", kind.description]) }
  columns(rows, [:left, :right])
}

pub fn regions(snapshot: Snapshot) -> Text {
  var rows: List<List<Text>> = [["ADDRESS", "SIZE", "CLASS", "NAME"]]
  for region in snapshot.regions {
    class = classes.classify(region, snapshot.dax_devices)
    rows.push([region.start.hex(1), size(region.size), class.label, region.name])
  }

  columns(rows, [:right, :right])
}
