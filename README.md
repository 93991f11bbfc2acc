# corefit

When a process crashes, Linux can save its memory in a core dump. A database server's dump can be as large as its shared cache, once for each worker that crashes. corefit predicts the size of each running process's dump. Then it sets each one's `coredump_filter` and core size limit, so that the memory you care most about fits a disk budget.

Run it as the processes' owner or as root. To change settings, it needs `tee`, util-linux's `prlimit` and the folder `/run/lock`.

## Fitting a server's dumps

This builds corefit, and starts a small server that shares a cache of 256 MiB with two workers for five minutes. Then it makes any three crashes fit in 400 MiB.

    stet build -o tmp/corefit
    python3 -c 'import mmap, os, time; cache = mmap.mmap(-1, 256 << 20); os.fork() and os.fork(); time.sleep(300)' &
    server=$!
    sleep 1
    tmp/corefit apply --children --budget 400M --crashes 3 --rank shared-anon $server

It prints this table, though your IDs and sizes will differ a little. It may also warn you about your machine's `kernel.core_pattern`.

      PID  NAME     FILTER       DUMP      LIMIT  KEEPS                     LEAVES OUT
    11397  python3  0x001     8.2 MiB   48.0 MiB  private-anon              shared-anon,private-file,elf-headers
    11439  python3  0x003   264.2 MiB  304.0 MiB  private-anon,shared-anon  private-file,elf-headers
    11440  python3  0x001     8.2 MiB   48.0 MiB  private-anon              shared-anon,private-file,elf-headers
    Worst case for 3 crashes: 280.7 MiB of 400.0 MiB.

The server comes first, and then its descendants by rising ID. FILTER and LIMIT are the two settings that each one now has, and DUMP is the size that's predicted for its dump. KEEPS names the kinds of memory in that dump, and LEAVES OUT names the process's other kinds. The last line adds up the three largest dumps.

Every process keeps private-anon, which is its stacks and heap. The cache is shared-anon, and there's room for just one copy, so the first worker gets it. The server can't have it, because the workers that it starts later inherit its settings, and three of those could crash together. The rest of the budget is shared out in the limits, as room to grow.

**A process that outgrows its limit gets a dump that's cut short, and its stack comes last.** So set aside room with `--headroom`, and use `watch` to keep the settings up to date:

    tmp/corefit watch --budget 400M --crashes 3 --rank shared-anon --headroom 16M $server &
    sleep 10
    kill $!  # stops watching, and the settings stay

`watch` begins with `apply --children`, and ends with the same code if that fails. Then it measures and plans again in rounds, and applies and prints the new plan only if the current settings no longer serve. It reports a failed round and goes on, without repeating what the round before said. A process stays covered even if its parent exits. `watch` ends with 0 when none is left, or on Ctrl-C, Ctrl-\\, SIGTERM or SIGHUP. Those signals don't interrupt the changes that it or `apply` is making.

## Commands and options

    tmp/corefit plan --budget 1G $server  # prints the table, and changes nothing
    tmp/corefit estimate $server          # the dump's size with each kind; or try --all-filters
    tmp/corefit regions $server           # the class of each region of its memory
    tmp/corefit kinds                     # the kinds of memory that you can rank

`plan`, `apply` and `watch` take one or more process IDs, and these options. Sizes count in 1,024s, so `1G` and `1GB` are both 1 GiB.

| Option | Meaning |
|-|-|
| `--budget SIZE` | This is the disk space for all the dumps, and is required. |
| `--crashes N` | This many processes may crash together. The default is 1. |
| `--rank KINDS` | These kinds are kept where they fit, most useful first. The default is `elf-headers,private-huge,shared-anon`, and an empty list keeps only stacks and heap. |
| `--headroom SIZE` | Each process may grow by this much. The default is 0. |
| `--max-limit SIZE` | No limit is set above this, so a kind that would take a dump over it is left out. |
| `--disk FOLDER` | The budget is lowered to this folder's free space. |
| `--children` | The listed processes' descendants are covered too, and so are the workers that a listed process starts later. `watch` always does this. |
| `--every SECONDS` | `watch` waits this long between rounds, from 1 to 3600. The default is 5. |

**A descendant that you didn't list is passed over if no settings would give it a whole dump.** That's when its stacks, heap and headroom are over its hard core limit, its file size limit or `--max-limit`, so long as its soft limit isn't above `--max-limit`. It keeps its settings, and gets a warning in place of a row. The largest dump that those settings allow still counts against the budget.

| Exit code | Meaning |
|-|-|
| 0 | It's done. Any warnings are on standard error. |
| 1 | Even stacks and heap don't fit. The shortfall is reported, and nothing is changed. |
| 2 | An argument is wrong or repeated, or a process or folder can't be read. Nothing is changed. |
| 3 | A change failed or didn't last. The changes are undone, and any that couldn't be are named. |

### Choosing what to rank

Most of the classes that `regions` prints are named for their kind. These are the others:

| Class | What it is | Counted under |
|-|-|-|
| kernel | `[vdso]` and the like | every filter |
| excluded | `MADV_DONTDUMP` or device memory | none |
| reserved | anonymous address space that isn't writable and shows no sign of a write | none, but it may be dumped as holes |
| written-file | a private mapping of a file that is or was writable, or that may have been, with `MAP_NORESERVE` | private-anon or private-file |
| unlinked-file | a shared file that was deleted, but may have another name | shared-anon or shared-file |

To be sure of a shared cache whose file was deleted, rank both `shared-anon` and `shared-file`, since `/proc` doesn't show which the kernel will go by. Its size counts once.

To keep shared memory that was opened read-only, rank `private-file`, or `private-huge` or `private-dax` for those kinds. The kernel dumps it as private, and corefit warns you if you ranked only its shared kind.

## What's proved

These hold for any options, and for whatever processes and memory maps corefit found in `/proc`.

- **The limits fit the budget.** Whichever processes crash, up to your number, their planned limits add up to no more than it. That counts the processes that are passed over, and with `--children` the workers that a listed process starts later.
- **Stacks and heap are kept.** Every planned filter has them, and no other kind that you didn't rank. Every planned limit holds the predicted dump and your headroom, and is within `--max-limit`.
- **Your ranking is followed.** A ranked kind is left out only if it wouldn't fit even if every process gave up all that's ranked lower. Where it fits only some processes, those that come first get it.
- **A shortfall is real.** There's one exactly when stacks, heap and headroom alone don't fit the budget, or a planned process's own limits, or `--max-limit`. Then nothing is changed. A measured process is passed over in just the case that's described above.
- **The prediction covers the disk that a dump's memory takes,** and no address counts twice. An ordinary shared cache that was opened for writing is dumped whole if both shared kinds are ranked and fit. These proofs assume that the map hasn't changed, that the kernel follows the rule in src/dump_rule.stet, and that a private file was never written if the map shows no sign of it.
- **Only `apply` and `watch` change settings, and only to carry out the plan or undo it.** A descendant may be given less than its plan, but still enough for its predicted dump. One that the plan passed over is never asked to change, and without `--children`, nor is a process that you didn't list.
- **Success means that the settings were read back** from each planned process after the last change, unless it had exited, or is a descendant that had lowered its hard limit. After a failure, each has its old settings back, has exited, or is on the list of those that couldn't be restored.
- **After its first round, `watch` changes nothing while the settings serve,** and otherwise tries its new plan, unless it's being stopped. They serve if each planned process has its planned filter, and a limit of whole pages that holds its predicted dump and headroom, and those limits keep to the budget and `--max-limit`.

## What's only tested

`stet test --scripts` runs corefit on a simulated machine, and then on real processes, which it crashes on x86-64. It skips the scripts that need `cc`, or whole dumps in a process's working folder, on a machine without them. These things are tested, and not proved:

- That the kernel follows that rule, that enough is allowed for a dump's headers, and that KEEPS and LEAVES OUT describe the real dump.
- Reading `/proc`, and telling whether a process has exited. DAX, swap and some warnings are tested only on made-up input, and hugetlb only without real pages.
- Finding a server's descendants, and so that `watch` touches nothing else.
- That a worker that's born during `apply` gets its server's settings, and is put back after a failure.
- That the commands that change a setting work, and come in a safe order.
- That a kind that a process lacks stays off, and that `--max-limit` changes only the limits if every dump is within it.
- Signals, taking turns, `watch`'s timing, parsing the options, and all that's printed.

## Limits

**A dump can differ from its estimate.** If it's larger, it can lose its stack, with no warning.
- A private file that a debugger or a tracer's probe wrote to can be dumped uncounted, even if nothing was discarded. Ranking `private-file` covers it.
- A private mapping of `/dev/zero` can add holes that aren't reported. Over 16 TiB of once-written reserved space cuts a dump short on ext4.
- A file name that ends in a carriage return is undercounted by a byte for each mapping.
- A region that moves while the map is being read, as by `mremap`, may be missed, or counted in both places.
- DAX that's switched on file by file is counted as an ordinary file.
- Each thread is allowed 12 KiB for its registers. That's enough on x86-64, but other processors may need `--headroom`.
- A process that runs as root and has marked itself as not dumpable leaves no dump.
- If a child is born during `apply` or a round, its own file size limit isn't looked at until the next one.

**The budget is disk space, on a disk that keeps holes.**
- The kernel may dump reserved space as holes, so a dump can be longer than predicted, by up to the total that `estimate` gives. You're warned if that could be over the budget, or over a process's file size limit.
- The blocks that a file system uses to keep track of a dump aren't counted, and a dump that just reaches its limit can be a page over.

**Some processes aren't covered.**
- No room is set aside for the unborn children of a process that isn't listed, so list every process that starts workers. Only `--headroom` is sure to cover growth between rounds.
- A descendant is missed if its parent exits before corefit has seen it, or if `hidepid` hides it. One that can't be read stops `--children` with 2.
- `apply --children` waits for a fork to finish copying memory, and 20 ms more. A child that's held up for longer keeps the old settings until the next `apply` or round.

**A run can fail or be held up.**
- Two processes that share an address space, as after `vfork`, also share a filter. So `apply` fails with 3 if their plans differ, and changes both even if only one is planned.
- A filter that's set just as its process calls `exec` can be lost, and `apply` may then fail with 3. As root, `prlimit` may undo a hard limit that's lowered at the same instant.
- SIGKILL, or another fatal signal, can leave a plan half applied until you apply it again. A SIGTERM to the whole process group can kill `tee` or `prlimit`, which counts as a failed change.
- `apply` exits with 101, after its changes, if it can't write its table.
- Runs take turns by locking `/run/lock`, and wait silently for as long as anyone else holds it.
- `watch` waits while its output is full. With `--disk`, it applies again whenever free space that's below the budget falls.
- Processes whose memory adds up to over 64 PiB are refused with 2.
