// What `run` and `drill` print, and their exit codes.
import server/scenarios { CommandResult, run_command, write_file }
import ../main { calm, small_json, with_tool }

test "run prints what each host does" with scenarios {
  with_tool(() => {
    write_file("small", small_json)
    expect run_command("run small {calm} --wake gate=2 --crash gate=15 --downtime 1")
      == CommandResult {
        stdout: """
           0s  depot          wakes
           2s  gate           wakes
           3s  depot  2/8 MB  starts temporary names
           6s  depot          temporary names is ready
           7s  depot  8/8 MB  starts store, using temporary names on depot
          10s  depot          store is ready
          13s  gate           fetches names from store on depot
          13s  gate   4/4 MB  starts names
          15s  gate   0/4 MB  crashes
          16s  gate           wakes
          16s  gate   4/4 MB  starts names
          19s  gate           names is ready
          20s  depot          begins the handover of temporary names
          20s  depot          switches store to names on gate
          22s  depot  6/8 MB  retires temporary names

          Messages: 47 sent, 0 lost, 0 duplicated.
          Settled after 22s, with 2 of 2 services home.

          """,
      }
  })
}

test "run tells a blocked site from one that ran out of time" with scenarios {
  with_tool(() => {
    blocked = run_command("run blocked")
    expect blocked.exit_code == 1
      and blocked.stdout.contains("Blocked loop: names -> store -> names")
    expect blocked.stdout.ends_with("with 1 of 6 services home.\n")

    write_file("small", small_json)
    late = run_command("run small --wake-within 0 --loss 100 --timeout 60")
    expect late.exit_code == 3 and late.stdout.ends_with("""
      Timed out after 60s, with 1 of 2 services home.
      Not settled: temporary names on depot, store on depot, names on gate.

      """)
  })
}

test "drill sums up many runs, and names a seed that run repeats" with scenarios {
  with_tool(() => {
    faults = "--crashes 3 --loss 30"
    drill = run_command("drill factory --runs 10 {faults}")
    expect drill.exit_code == 0
    expect drill.stdout.starts_with(
      "10 runs: 10 recovered, 0 blocked, 0 timed out. No rule was broken.\n"
    )

    [.., slowest, "at", "worst", "(seed", seed] =
      drill.stdout.words().list() else panic("a summary")
    repeated = run_command("run factory --seed {seed.trim_suffix(").")} {faults}")
    expect repeated.stdout.ends_with("Settled after {slowest}, with 6 of 6 services home.\n")
  })
}

test "drill exits with its worst run's code" with scenarios {
  with_tool(() => {
    expect run_command("drill blocked --runs 2").exit_code == 1
    expect run_command("drill factory --runs 0").exit_code == 2
    expect run_command("drill factory --runs 2 --seed 7 --timeout 5") == CommandResult {
      exit_code: 3,
      stdout: "2 runs: 0 recovered, 0 blocked, 2 timed out. No rule was broken.\n"
        + "The first to time out had seed 7.\n",
    }
  })
}
