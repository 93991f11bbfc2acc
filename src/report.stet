// Everything that the commands print, as text without a final newline.
import unicode { Align }
import ./filter { Kind }

fn columns(rows: [List<Text>], alignments: [Align]) -> Text {
  unicode.format_table(rows, alignments).trim_end()
}

pub fn kinds() -> Text {
  var rows: List<List<Text>> = [["KIND", "BIT", "HOLDS"]]
  for kind in Kind.all { rows.push([kind.label, "{Int(kind)}", kind.description]) }
  columns(rows, [:left, :right])
}
