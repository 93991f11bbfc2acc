// What several of the files in this folder share.
import server/scenarios { CommandResult, HostProcess, start_command, wait }
import ../machine { mib }

pub const apply_command = "apply --budget 60M --crashes 2 11 12 13"
pub const untouched = (0x33, 0)
pub const family_command = "apply --children --budget 1G --rank= 11"
pub const watch_command = "watch --budget 200M --crashes 2 --rank shared-anon 20"

pub type Mebibytes = Int where 0 <= it <= 400
pub type Listed = List<WorkerId> where 1 <= it.size <= 5
pub type WorkerId = Int where 11 <= it <= 13
pub type FewCrashes = Int where 1 <= it <= 4

// Sizes that are often equal, or a byte or a page apart. A dump's headers take 16 KiB.
pub table Offset | bytes: Int {
  exact          | 0
  odd            | 1
  page_short     | 12288
  byte_short     | 16383
  headers        | 16384
  page_over      | 20480
}

pub type Tens = Int where 0 <= it <= 4

pub data Amount { tens: Tens, offset: Offset }

pub fn Amount.bytes(self) -> Int { (1 + 10 * @tens) * mib + @offset.bytes }

pub fn refusal(message: Str) -> CommandResult {
  CommandResult { exit_code: 2, stderr: "corefit: {message}\n" }
}

pub fn all_settings() -> List<(Int, Int)> { [11, 12, 13].map(pid => machine.settings_of(pid)) }

// Each process's filter and limit as a table shows them, as in "0x011 25.0 MiB".
pub fn shown_settings(output: Str, pid: Int) -> Text {
  row = output.lines().first_where(line => line.starts_with(" {pid} ")) else panic("no row")
  words = row.words().list()
  "{words[2]} {words[5]} {words[6]}"
}

// A worker's dump, worked out by hand from with_tool's sizes.
pub fn dump_of(pid: WorkerId, bits: Int) -> Int {
  heap = [10, 30, 20][pid - 11] * mib
  16384
    + heap
    + (if (bits & 0x02) != 0 { 100 * mib } else { 0 })
    + if (bits & 0x10) != 0 { 4096 } else { 0 }
}

pub fn largest(sizes: [Int], count: Int) -> Int {
  sizes.sorted().reversed().first_items(count).sum()
}

pub fn holes_warning(size: Str) -> Text {
  "corefit: warning: the dumps could be {size} long in all, so they may fit only on a disk that keeps holes\n"
}

// The process of each row, in all the tables.
pub fn rows(output: Str) -> List<Int> {
  output.lines().filter_map(line => line.words().first()?.to_int())
}

// Server 20 and its workers, 21 and 22, share a cache of 64 MiB.
pub fn add_server() {
  machine.add_worker(20, heap: mib, cache: 64 * mib)
  for worker in [21, 22] { machine.fork(20, worker) }
}

// Returns in the pause after the first round. From there, each `wait(5s)` has one more round.
pub fn start_watching(options: Str = "") -> HostProcess {
  add_server()
  watching = start_command("{watch_command} {options}")
  wait(2500ms)
  expect rows(watching.stdout()) == [20, 21, 22]
  for pid in 20..=22 { expect machine.settings_of(pid) == (0x3, 100 * mib) }
  watching
}

pub fn crashes_warning(crashes: Int, among: Str) -> Text {
  "corefit: warning: --crashes is {crashes}, but the budget is shared only among the {among}\n"
}

pub fn passed_over_warning(pid: Int, shortfall: Str) -> Text {
  "corefit: warning: process {pid} keeps its settings, and its dump may be cut short, since it needs {shortfall}\n"
}
