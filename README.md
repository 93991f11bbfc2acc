# corefit

A database server's core dump can be as large as its shared cache, once for each worker that crashes. corefit predicts each running process's dump from `/proc`, and sets its `coredump_filter` and core size limit so that the most useful contents fit a disk budget.

Build it with `stet build -o tmp/corefit`. It runs on Linux, as the processes' owner or as root. `apply` and `watch` also need `tee`, util-linux's `prlimit` and the folder `/run/lock`. They lock that folder so that runs take turns, and wait for as long as anyone else holds that lock, with no message.

## Using it

These examples use your shell as the process. For a server, pass something like `$(pgrep -x postgres)` in place of `$$`, and say how many workers may crash together, as in `--crashes 4`.

    tmp/corefit kinds                      # the kinds of memory that you can rank
    tmp/corefit regions $$                 # the class of each region
    tmp/corefit estimate $$                # the dump's size with each kind
    tmp/corefit estimate --all-filters $$  # in bytes, under all 512 filters
    tmp/corefit plan --budget 2G --crashes 1 --rank elf-headers,shared-anon $$
    tmp/corefit apply --budget 2G --headroom 64M --disk . $$
    tmp/corefit apply --budget 100G --max-limit 1G $$

`plan` prints its choices, and `apply` sets them too. Every process keeps its stacks and heap. Then each kind in `--rank` is added to each process where it still fits, and the rest of the budget is shared out in the size limits, in whole pages. `--disk` lowers the budget to a folder's free space.

**A process that outgrows its limit gets a dump that's cut short, and its stack comes last.** So set aside room for each to grow with `--headroom`, which is rounded up to whole pages. A new child inherits its parent's settings, but isn't counted in the budget without `--children`.

**To say how large one dump may get, add `--max-limit`** to `plan`, `apply` or `watch`. It's rounded down to whole pages. Once the budget is shared out, any limit above it comes down to it, and what that frees isn't shared again. A process's own hard limit or file size limit still wins where it's lower. No limit is set below the estimate, so a kind that would take a dump over `--max-limit` is left out, and if stacks, heap and headroom alone are over it, nothing fits, unless that's in a descendant that can be passed over (see below).

**The budget is disk space, on a disk that keeps holes.** The kernel may dump reserved space as holes, which take no disk and don't count toward a core size limit. So a dump can be longer than its estimate, by up to the reserved total that `estimate` gives, and a copy without holes needs that much more room. `plan` and `apply` warn if the dumps could be longer in all than the budget.

**`apply` isn't stopped halfway by Ctrl-C, Ctrl-\\, SIGTERM or SIGHUP.** SIGKILL can still leave a plan half applied, and so can any other signal that ends a program. Applying it again repairs that.

| Exit code | Meaning |
|-|-|
| 0 | Done. Any warnings, as about `kernel.core_pattern`, are on standard error. |
| 1 | Even stacks and heap don't fit. The shortfall is reported, and nothing is changed. |
| 2 | An argument is wrong, an option is given twice, or a process or folder can't be read. Nothing is changed. |
| 3 | A change failed, or didn't last until the others were made. The changes are undone, and any that couldn't be are named. |

### Watching a server

For a server that starts workers, list just the server, and add `--children` or use `watch`. With the server's ID in place of `$$`:

    tmp/corefit apply --children --budget 2G --crashes 3 $$
    tmp/corefit watch --budget 2G --crashes 3 --headroom 64M --every 5 $$ &
    kill $!  # stops watching, and the settings stay

`--children` covers the listed processes, and then all their running descendants by rising ID, but not corefit itself. Each listed process counts as `--crashes` alike processes, so there's room for the workers that it starts later, which inherit its settings. One that it starts during `apply` is given them, and has no row. If that worker's hard limit is lower, it gets that limit, in whole pages. If its server's kinds don't fit under that, it keeps only stacks and heap, and if those don't fit, it keeps its settings, with a warning.

**A descendant that isn't listed is passed over if no settings would give it a whole dump.** That's when its stacks, heap and headroom are over its hard limit, its file size limit or `--max-limit`, so long as its soft limit isn't above `--max-limit`. It keeps its settings and has no row, and a warning gives its ID and shortfall. It counts against the budget as one dump of its soft limit or its file size limit, whichever is lower, rounded up to whole pages. Its descendants stay covered, and it's planned again once it fits.

`watch` begins with `apply --children`, and ends with the same code if that fails. Then it waits `--every` seconds, from 1 to 3600 and 5 by default, and measures and plans again. It changes nothing while every planned process has its planned filter, and a limit of whole pages that holds its estimate and headroom and isn't above `--max-limit`, and those limits fit the budget beside the processes that are passed over. Otherwise it applies the new plan, and prints the table. It reports a failed round and goes on, without repeating what the round before said. Other runs can take their turn between rounds.

A process stays covered even if its parent exits. `watch` ends with 0 when none is left, or on Ctrl-C, Ctrl-\\, SIGTERM or SIGHUP, once any changes under way are over.

There are two limits:
- **Only `--headroom` is sure to cover growth between rounds.**
- **No room is set aside for the unborn children of a process that isn't listed.** So list every process that starts workers.

### Classes of memory

Most of the classes that `regions` prints are named for their kind. These are the others:

| Class | What it is | Counted under |
|-|-|-|
| kernel | `[vdso]` and the like | every filter |
| excluded | `MADV_DONTDUMP` or device memory | none |
| reserved | anonymous address space that isn't writable and shows no sign of a write | none, but it may be dumped as holes |
| written-file | a private mapping of a file that is or was writable, or that may have been, with `MAP_NORESERVE` | private-anon or private-file |
| unlinked-file | a shared file that was deleted, but may have another name | shared-anon or shared-file |

**To be sure of a shared cache whose file was deleted, rank both `shared-anon` and `shared-file`.** The kernel dumps it as shared-file if the file has another name, and as shared-anon if it hasn't, and the memory map doesn't show which. Its size counts once, and LEAVES OUT names whichever of the two is off.

**To keep shared memory that a process opened read-only, rank `private-file`.** The kernel dumps it as private, whether it's a file that was opened with `O_RDONLY` or a segment that was attached with `SHM_RDONLY`. For hugetlb or DAX, rank `private-huge` or `private-dax`. `plan` and `apply` warn if such memory is left out though its shared kind is ranked.

## What's proved

The proofs start from the parsed options and from what was read in `/proc`. They end at the requests to set a filter or a limit, and at the values that are printed.

With `--children`, and in `watch`, they start from the family as it was found. That it has every listed process and descendant, in the right order, and knows which ones you listed, is only tested.

**The plan**
- It covers each listed process once, or with `--children` each running member of the family that isn't passed over. It goes by their measured estimates plus `--headroom`, rounded up to whole pages, and by your `--crashes` and `--rank`. Its budget is `--budget`, or the free space in `--disk` if that's less.
- The plan passes a measured process over exactly when it isn't listed, its stacks, heap and headroom are over its own limits or `--max-limit`, and its soft limit isn't above `--max-limit`. The room that's set aside for it is the lowest of its own limits, rounded up to whole pages.
- Whichever processes crash, up to the stated number, their planned limits, and that room for any that are passed over, add up to no more than the budget. They still do when each is rounded up to a whole page, as the kernel may pad a dump. With `--children`, any of those crashes may be of workers that a listed process starts later, with its limit.
- Every planned filter keeps private anonymous memory, and has no other kind that wasn't ranked. Every planned limit is whole pages, and at least the estimate under that filter plus the headroom, and no more than `--max-limit`.
- If a process has memory of a ranked kind, that's left out only if it wouldn't fit the budget, the process's own limits or `--max-limit`, even if every process gave up all that's ranked lower. Where a kind fits only some processes, those listed first have the first claim to it.
- Nothing fits exactly when stacks, heap and headroom alone are too large: the largest such dumps, counting any unborn workers and the room for those passed over, are over the budget, or one that isn't passed over is over `--max-limit` or its process's own limits. The exit code is then 1, and the total that those dumps need is exact. A run can still stop with 2 before it plans, as when a process can't be read, or all the processes' memory adds up to over 64 PiB.

**The estimates**
- No address is in two of the regions that are read from a map. That none of the map's addresses is lost is only tested.
- Under each filter, the estimate is an allowance for headers and notes, plus every region whose class that filter dumps, plus the first pages that elf-headers keeps. The reserved total is the sum of all reserved regions. Keeping more kinds never lowers an estimate.
- Private memory that's writable, or that the map shows to hold written pages, is classed as dumped under any filter with private-anon, apart from hugetlb, DAX, device and `MADV_DONTDUMP` regions.

**The dump**

These assume that the process crashes with the map that was measured, on a disk that keeps holes, and that the kernel follows the rule in src/dump_rule.stet. They also assume that a private mapping of a file was never written if its map shows no sign of that. **That can be false, and then a dump can outgrow its estimate and lose its stack, with no warning.** It has been seen after a debugger's write, after a tracer's probe (a uprobe) was removed, and with a guard page in a mapping of `/dev/zero`.
- The memory in a dump takes no more disk than the estimate allows for it, and is no longer than that plus the reserved total.
- If switching a kind on would put more in the dump, the plan counts that kind as left out.
- If both shared kinds are ranked, in either order, and both fit beside what the plan keeps of the kinds ahead of them, every shared region that was opened for writing is dumped whole, apart from hugetlb, DAX, device and `MADV_DONTDUMP` regions.

**Applying it**
- Settings are changed only by `apply` and `watch`, to carry out that plan, and never for a plan that was refused. A measured process is only ever asked to take its own planned settings, or its old ones. If it isn't listed, it may also be asked to take a lower limit in whole pages, with its planned kinds or just stacks and heap, that still holds its estimate and headroom. One that the plan passed over is never asked to change. Without `--children`, no other process is asked to change.
- If `apply` succeeds, each planned process's settings were read back after the last change to any of them, unless it had exited, or isn't listed and had lowered its hard limit below its planned limit.
- If a change fails or doesn't last, corefit tries to restore every planned process, and the exit code is 3. Each has its old settings read back, or has exited, or is on the list of those that couldn't be restored.

**Watching**
- The rules above hold for each round that applies a plan, apart from the exit codes: after the first round, a failure doesn't change `watch`'s code of 0.
- After the first round, a round changes nothing if the measured settings still serve. If they don't, it applies its plan or fails, unless it's being stopped.
- Settings serve exactly when each planned process has its planned filter, and a limit of whole pages that holds its estimate and headroom and isn't above `--max-limit`, and those limits fit the budget for any crashes up to the stated number, later workers and those passed over included.

## What's only tested

- **That the kernel follows that rule, and that the allowance for headers and notes is enough.** The scripts in test/ crash real processes on x86-64, after many ways of mapping, writing, discarding and protecting a region. They check that a dump takes no more disk than its estimate, and is no longer than that plus the reserved space, and that the data in dumps that outgrow their limits fits the budget.
- **That KEEPS and LEAVES OUT describe the real dump.** A script applies each choice of kinds apart from DAX, with room to spare and with none, and looks for 15 regions at their addresses. The two hugetlb regions have no pages, so only their place in the dump is checked.
- **Reading `/proc`,** including each process's own limits, and recognizing the kernel's own mappings and DAX. DAX, swap, and the warnings about `kernel.core_pattern`, `--crashes` and processes that aren't dumpable, are tested only on made-up input.
- **Finding the family,** its order and which members are listed, and so that `watch` touches nothing outside it. The search is compared with a plain one, and simulated families fork, grow, exit and lose their IDs at random.
- **That `--max-limit` changes nothing else** when every dump is within it. Plans with it are compared with plans without it, on random options and on real servers.
- **That children born during `apply` get their own parent's settings,** or as much of them as their hard limits allow, and are put back after a failure. Real servers fork every millisecond, or so slowly that the change is over first, and their workers lower their own limits at once or a little later.
- **`watch`'s timing, turns and signals,** and which messages it leaves out.
- **Telling whether a process has exited,** which the proofs about applying take on trust, and so that `watch` goes on while one runs. A script kills real workers at random moments during `apply`. Others run servers whose main thread has exited, or that keep replacing their threads or their program, and a simulated process does so between any two reads.
- **That the ranking adds no kind that a process lacks,** by an exhaustive search over all nine kinds, on up to six workers.
- **The commands that change a setting, their order, and that they succeed.** They're tested with one failure or several, with two runs at once, with each of the four signals that `apply` ignores, and on real processes, including two that share an address space. So is naming the first process that has lost its settings.
- **Parsing the options, and all that's printed,** including the shortfall's amount, which processes have rows, and the warnings, such as that of a process that's passed over. Those of read-only shared memory and of a file size limit are checked against real dumps.

The scripts that need `cc`, or whole dumps in a process's working folder, are skipped on a machine without them.

## What it can't see

- A map is read a piece at a time while its process runs. No address counts twice, but **a region that moves meanwhile, as by `mremap`, may be missed, or counted in both places.** If it's missed, the dump can outgrow its estimate and lose its stack.
- Reserved space that was once written, and then discarded, looks like any other, but the kernel dumps all of it as holes. That's why the reserved total is only an upper limit. If the process has a limit on the size of any file, holes do count toward it, and `plan` and `apply` warn when they could cut the dump short.
- A debugger can write to a read-only private file. If the process then discards those pages, the map shows no sign of it, and the region is dumped under private-anon without being counted.
- The blocks that a file system uses to keep track of a dump aren't counted. A dump that's cut short and has many holes can be over its limit by that much, which was 0.3% in a trial on ext4. One that just reaches its limit can be a page over.
- A process that runs as root and has marked itself as not dumpable leaves no dump, and gets no warning.
- Two processes that share one address space, as after `vfork`, also share one filter. `plan` may show a different one for each, and then `apply` fails with 3. If only one is in the plan, the other gets its filter too, even if it's passed over.
- A descendant is found by its line of parents in `/proc`. One whose parent exits before corefit has seen it is missed, and so is one that `hidepid` hides.
- A child shows in `/proc` only when its fork is over. `apply --children` waits for a fork to finish copying memory, and 20 ms more. One that's held up for longer at another step keeps the old settings, until the next `apply` or round.
- `prlimit` reads a hard limit and writes it back along with the soft one. If a worker lowers its hard limit in that instant, root may put the old one back.
- A filter that's set just as its process calls `exec` can be lost. corefit tries again if it sees that at once. If it sees it only in its last check, `apply` fails with 3.
- DAX that's switched on file by file is counted as an ordinary file. Mounts with `dax=always`, and `/dev/dax`, are recognized.
- Each thread is allowed 12 KiB for its registers, which is enough on x86-64. Very wide vector registers elsewhere may need `--headroom`.
