// The options that say what a plan has to achieve.
import cli
import settings
import ./budget { Crashes }
import ./filter { Kind }
import ./process

pub data Goal {
  budget: ByteCount,     // disk space for all the dumps, such as 500M or 20G
  crashes: Crashes = 1,  // how many of the processes may crash together
  // kinds of memory to keep, most useful first
  rank: Ranking = Ranking { kinds: [:elf_headers, :private_huge, :shared_anon] },
  // how much each process may grow, which is added to its estimates in whole pages
  headroom: ByteCount = ByteCount { bytes: 0 },
  // the most that one dump may take, in whole pages; kinds that would go over it are left out
  max_limit: ByteCount?,
  disk: cli.File?,  // lower the budget to the free space in this folder
  children: Bool,   // cover their descendants too, and allow for workers not yet born
}

pub Goal is cli.Cli {
  budget as "--budget SIZE",
  rank as "--rank KINDS",
  headroom as "--headroom SIZE",
  max_limit as "--max-limit SIZE",
  disk as "--disk FOLDER"
}

pub fn Goal.highest_limit(self) -> u64 {
  @max_limit.map(most => u64(most.bytes)) else process.unlimited
}

pub data ByteCount { bytes: Size }

pub ByteCount is Shown {
  fn text(self) -> Text { "{@bytes}" }
}

pub ByteCount is FromText {
  misfit = "must be a size, such as 500M or 20G"

  fn read(text: Str) -> ByteCount? {
    ByteCount { bytes: try Size.of(try settings.SizeBase.binary.parse_size(text)) }
  }
}

pub data Ranking { kinds: List<Kind> }

pub Ranking is Shown {
  fn text(self) -> Text { @kinds.map(kind => kind.label).join(",") }
}

pub Ranking is FromText {
  misfit = "must be names from `corefit kinds`, with commas between them"

  fn read(text: Str) -> Ranking? {
    var kinds = List<Kind>()
    if text.is_empty() { return Ranking { kinds } }
    for label in text.split(',') {
      kinds.push(try Kind.all.first_where(kind => kind.label == label))
    }

    Ranking { kinds }
  }
}

expect ByteCount.read("1.5G") == ByteCount { bytes: 3 << 29 }
expect Ranking.read("shared-file,elf-headers") == Ranking { kinds: [:shared_file, :elf_headers] }
expect Ranking.read("shared-file,heap") is none
