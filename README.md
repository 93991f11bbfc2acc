# corefit

A database server's core dump can be as large as its shared cache, once for each worker that crashes. corefit predicts each running process's dump from `/proc`, and sets its `coredump_filter` and core size limit so that the most useful contents fit a disk budget.

Build it with `stet build -o tmp/corefit`. It runs on Linux, as the processes' owner or as root. `apply` also needs `tee`, util-linux's `prlimit` and the folder `/run/lock`.

## Using it

These examples use your shell as the process. For a server, pass something like `$(pgrep -x postgres)` in place of `$$`, and say how many workers may crash together, as in `--crashes 4`.

    tmp/corefit kinds                      # the kinds of memory that you can rank
    tmp/corefit regions $$                 # the class of each region
    tmp/corefit estimate $$                # the dump's size with each kind
    tmp/corefit estimate --all-filters $$  # in bytes, under all 512 filters
    tmp/corefit plan --budget 2G --crashes 1 --rank elf-headers,shared-anon $$
    tmp/corefit apply --budget 2G --headroom 64M --disk . $$

`plan` prints its choices, and `apply` sets them too. Every process keeps its stacks and heap. Then each kind in `--rank` is added to each process where it still fits, and the rest of the budget is shared out in the size limits. `--disk` lowers the budget to a folder's free space.

**A process that outgrows its limit gets a dump that's cut short, and its stack comes last.** So set aside room for each to grow with `--headroom`, and apply again when the workers change. A new child inherits its parent's settings, but isn't counted in the budget.

**The budget is disk space, on a disk that keeps holes.** The kernel may dump reserved space as holes, which take no disk and don't count toward a core size limit. So a dump can be longer than its estimate, by up to the reserved total that `estimate` gives, and a copy without holes needs that much more room. `plan` and `apply` warn if the dumps could be longer in all than the budget.

| Exit code | Meaning |
|-|-|
| 0 | Done. Any warnings, as about `kernel.core_pattern`, are on standard error. |
| 1 | Even stacks and heap don't fit. The shortfall is reported, and nothing is changed. |
| 2 | An argument is wrong, or a process or folder can't be read. Nothing is changed. |
| 3 | A change failed. The earlier ones are undone, and any that couldn't be are named. |

Most of the classes that `regions` prints are named for their kind. These are the others:

| Class | What it is | Counted under |
|-|-|-|
| kernel | `[vdso]` and the like | every filter |
| excluded | `MADV_DONTDUMP` or device memory | none |
| reserved | anonymous address space that isn't writable and shows no sign of a write | none, but it may be dumped as holes |
| written-file | a private mapping of a file that is or was writable, or that may have been, with `MAP_NORESERVE` | private-anon or private-file |
| unlinked-file | a shared file that was deleted, but may have another name | shared-anon or shared-file |

**To be sure of a shared cache whose file was deleted, rank both `shared-anon` and `shared-file`.** The kernel dumps it as shared-file if the file has another name, and as shared-anon if it hasn't, and the memory map doesn't show which. Its size counts once, and LEAVES OUT names whichever of the two is off.

## What's proved

For any estimates, budget and ranking that the planner is given:
- Whichever processes crash, up to the stated number, their planned limits add up to no more than the budget.
- Every planned filter keeps private anonymous memory, and every planned limit is at least the estimate under that filter.
- No planned filter has any other kind that wasn't ranked.
- The planner refuses exactly when the largest dumps of only private anonymous memory are over the budget, or one is over the most that its process may write.

Also:
- Settings are changed only by the step that applies a plan, which never runs in a dry run or after a refusal.
- Private memory that's writable, or that the map shows to hold written pages, is classed as dumped under any filter with private-anon, apart from hugetlb, DAX, device and `MADV_DONTDUMP` regions.

## What's only tested

- **Reading `/proc`, and the estimates.** The scripts in test/ crash real processes on x86-64, after many ways of mapping, writing, discarding and protecting a region. They check that a dump takes no more disk than its estimate, and is no longer than that plus the reserved space. DAX, and the warnings other than that of holes, are tested only on made-up input.
- **Following the ranking,** which is compared with an exhaustive search. That ranked memory reaches the dump, and that LEAVES OUT names the rest, is tested against a model of the kernel, and on real dumps for a deleted file.
- **Setting what was planned, and undoing it,** with a failure at each change, and on real processes. Each process's settings are also read back on every run.
- **The options, and all that's printed,** including the shortfall's amount.

## What it can't see

- Reserved space that was once written, and then discarded, looks like any other, but the kernel dumps all of it as holes. That's why the reserved total is only an upper limit. If the process has a limit on the size of any file, holes do count toward it, and can cut the dump short.
- A debugger can write to a read-only private file. If the process then discards those pages, the map shows no sign of it, and the region is dumped under private-anon without being counted.
- DAX that's switched on file by file is counted as an ordinary file. Mounts with `dax=always`, and `/dev/dax`, are recognized.
- Each thread is allowed 12 KiB for its registers, which is enough on x86-64. Very wide vector registers elsewhere may need `--headroom`.
