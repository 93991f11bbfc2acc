import ./kernel { Mapping }

test "LEAVES OUT names just the kinds that could add to the real dump" (
  mappings: List<Mapping>,
  filter: Filter,
) {
  kept = filter.adding(:private_anon)
  settings = Settings { filter: kept, limit: 0 }
  measured = Measured {
    pid: 2,
    start_time: 0,
    name: "db",
    is_undumpable: false,
    settings,
    hard_limit: 0,
    estimates: Estimates.of(kernel.snapshot_of(mappings)),
  }

  missing = Kind.all.filter(kind => {
    mappings.any(mapping => mapping.outcomes(kept.adding(kind)) != mapping.outcomes(kept))
  })

  member = Member { measured, needs: measured.estimates }
  roster = Roster { planned: [member], listed: 1, passed_over: [], max_limit: 0 }
  printed = choices(roster, Budget { bytes: 0, crashes: 1 }, [settings], Outcome {})
  expect printed.lines()[1].words().last() == labels(missing)
}
