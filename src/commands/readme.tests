// The examples in README.md print what it shows.
import server/scenarios { CommandResult, run_command }
import ../main { with_tool }

test "the first recovery in README.md runs as shown" with scenarios {
  with_tool(() => {
    expect run_command("plan loop") == CommandResult {
      stdout: """
        1. Start temporary names on depot (256 MB)
        2. Start store on depot (2048 MB)
        3. Fetch and start names on gate (1024 MB), then retire temporary names on depot

        The plan brings 2 of 2 services home.

        """,
    }

    expect run_command("run loop") == CommandResult {
      stdout: """
        10s  gate                 wakes
        14s  depot                wakes
        15s  depot   256/4096 MB  starts temporary names
        18s  depot                temporary names is ready
        19s  depot  2304/4096 MB  starts store, using temporary names on depot
        22s  depot                store is ready
        29s  gate                 fetches names from store on depot
        29s  gate   1024/2048 MB  starts names
        32s  gate                 names is ready
        33s  depot                begins the handover of temporary names
        33s  depot                switches store to names on gate
        36s  depot  2048/4096 MB  retires temporary names

        Messages: 58 sent, 3 lost, 3 duplicated.
        Settled after 36s, with 2 of 2 services home.

        """,
    }
  })
}

test "the risks in README.md are as shown" with scenarios {
  with_tool(() => {
    expect run_command("risks factory") == CommandResult {
      exit_code: 1,
      stdout: """
        As it stands: 6 home, 0 lost, 0 blocked.
        Without office: 0 home, 1 lost, 5 blocked.
        Without depot: 1 home, 1 lost, 4 blocked.
        Without gate: 1 home, 2 lost, 3 blocked.
        Without floor: 3 home, 2 lost, 1 blocked.

        """,
    }
  })
}
