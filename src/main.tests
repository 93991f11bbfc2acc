// These tests run the real main on a simulated machine.
import server/scenarios { run_command }

fn with_tool(scene: fn()) { scenarios.run(main, autostart: false, scene) }

test "kinds lists each bit of the filter" with scenarios {
  with_tool(() => {
    listing = run_command("kinds").stdout
    expect listing.lines().size == 10
    expect listing.contains("\nshared-huge     6  shared hugetlb pages\n")
  })
}
