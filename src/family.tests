type Few = Int where 1 <= it <= 8

// The parent and the start time of processes 1, 2 and so on. A torn reading may even have cycles.
type Table = List<(Few, Few)> where it.size <= 8

test "the descendants are those from which a line of parents leads to a root" (
  rows: Table,
  listed: List<Few>,
) {
  entries = List.filled_by(rows.size, at => Entry {
    identity: Identity { pid: at + 1, start_time: u64(rows[at].1 / 3) },
    parent: rows[at].0,
  })

  expected = entries.filter(entry => {
    if listed.any(pid => pid == entry.identity.pid) { return false }
    var current = entry
    for _ in entries {
      parent = entries.get(current.parent - 1) else return false
      if parent.identity.start_time > current.identity.start_time { return false }
      if listed.any(pid => pid == parent.identity.pid) { return true }
      current = parent
    }

    false
  })

  roots = listed.filter_map(pid => entries.get(pid - 1)?.identity)
  expect Tree.of(entries).descendants(roots).sorted_by(found => found.pid)
    == expected.map(entry => entry.identity)
}
