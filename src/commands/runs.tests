// What `run` and `drill` print, and their exit codes.
import server/scenarios { CommandResult, run_command, write_file }
import ../main { calm, small_json, with_tool }

test "run prints what each host does" with scenarios {
  with_tool(() => {
    write_file("small", small_json)
    expect run_command("run small {calm} --wake gate=2 --crash gate=15 --downtime 1")
      == CommandResult {
        stdout: """
           0s  depot          wakes
           2s  gate           wakes
           3s  depot  2/8 MB  starts temporary names
           6s  depot          temporary names is ready
           7s  depot  8/8 MB  starts store, using temporary names on depot
          10s  depot          store is ready
          13s  gate           fetches names from store on depot
          13s  gate   4/4 MB  starts names
          15s  gate   0/4 MB  crashes
          16s  gate           wakes
          16s  gate   4/4 MB  starts names
          19s  gate           names is ready
          20s  depot          begins the handover of temporary names
          20s  depot          switches store to names on gate
          22s  depot  6/8 MB  retires temporary names

          Messages: 47 sent, 0 lost, 0 duplicated.
          Settled after 22s, with 2 of 2 services home.

          """,
      }
  })
}

test "a temporary copy reopens if its replacement crashes as the handover begins" with scenarios {
  with_tool(() => {
    expect run_command("run loop {calm} --downtime 1 --crash gate=15") == CommandResult {
      stdout: """
         0s  depot                wakes
         0s  gate                 wakes
         1s  depot   256/4096 MB  starts temporary names
         4s  depot                temporary names is ready
         5s  depot  2304/4096 MB  starts store, using temporary names on depot
         8s  depot                store is ready
        11s  gate                 fetches names from store on depot
        11s  gate   1024/2048 MB  starts names
        14s  gate                 names is ready
        15s  gate      0/2048 MB  crashes
        15s  depot                begins the handover of temporary names
        15s  depot                switches store to names on gate
        16s  gate                 wakes
        16s  gate   1024/2048 MB  starts names
        17s  depot                reopens temporary names, as its replacement isn't ready
        19s  gate                 names is ready
        20s  depot                begins the handover of temporary names
        22s  depot  2048/4096 MB  retires temporary names

        Messages: 49 sent, 0 lost, 0 duplicated.
        Settled after 22s, with 2 of 2 services home.

        """,
    }
  })
}

test "a seed decides when hosts wake and crash, and which messages are lost" with scenarios {
  with_tool(() => {
    expect run_command("run factory --seed 7 --crashes 2 --loss 30") == CommandResult {
      stdout: """
          5s  gate                  wakes
          6s  gate     128/2048 MB  starts temporary login
          9s  gate                  temporary login is ready
         14s  depot                 wakes
         17s  office                wakes
         19s  office   256/4096 MB  starts temporary names
         20s  floor                 wakes
         22s  office                temporary names is ready
         25s  depot   2048/4096 MB  starts store, using temporary names on office
         33s  depot                 store is ready
         38s  gate                  fetches names from store on depot
         38s  gate    1152/2048 MB  starts names
         41s  gate                  names is ready
         42s  depot                 switches store to names on gate
         43s  floor   4096/8192 MB  starts database, using names on gate, temporary login on gate
         44s  office                begins the handover of temporary names
         46s  floor                 fetches orders from store on depot
         51s  office     0/4096 MB  retires temporary names
         52s  office  4000/4096 MB  starts payroll
         53s  floor                 database is ready
         55s  gate    1664/2048 MB  starts login, using names on gate, database on floor
         55s  office                payroll is ready
         58s  gate                  login is ready
         59s  gate                  begins the handover of temporary login
         60s  floor                 switches database to login on gate
         60s  floor   6144/8192 MB  starts orders, using login on gate, database on floor
         63s  gate    1536/2048 MB  retires temporary login
         63s  floor                 orders is ready
         79s  floor      0/8192 MB  crashes
         84s  floor                 wakes
         89s  floor   4096/8192 MB  starts database, using names on gate, login on gate
         99s  floor                 database is ready
        100s  floor   6144/8192 MB  starts orders, using login on gate, database on floor
        103s  floor                 orders is ready

        Messages: 925 sent, 262 lost, 32 duplicated.
        Settled after 103s, with 6 of 6 services home.

        """,
    }
  })
}

test "run tells a blocked site from one that ran out of time" with scenarios {
  with_tool(() => {
    blocked = run_command("run blocked")
    expect blocked.exit_code == 1
      and blocked.stdout.contains("Blocked loop: names -> store -> names")
    expect blocked.stdout.ends_with("with 1 of 6 services home.\n")

    write_file("small", small_json)
    late = run_command("run small --wake-within 0 --loss 100 --timeout 60")
    expect late.exit_code == 3 and late.stdout.ends_with("""
      Timed out after 60s, with 1 of 2 services home.
      Not settled: temporary names on depot, store on depot, names on gate.

      """)
  })
}

test "a run that times out shows how far each host got alone" with scenarios {
  with_tool(() => {
    expect run_command("run loop --wake-within 0 --loss 100 --timeout 60") == CommandResult {
      exit_code: 3,
      stdout: """
         0s  depot                wakes
         0s  gate                 wakes
         9s  depot   256/4096 MB  starts temporary names
        12s  depot                temporary names is ready
        13s  depot  2304/4096 MB  starts store, using temporary names on depot
        16s  depot                store is ready

        Messages: 122 sent, 122 lost, 0 duplicated.
        Timed out after 60s, with 1 of 2 services home.
        Not settled: temporary names on depot, store on depot, names on gate.

        """,
    }
  })
}

test "drill sums up many runs, and names a seed that run repeats" with scenarios {
  with_tool(() => {
    faults = "--crashes 3 --loss 30"
    drill = run_command("drill factory --runs 10 {faults}")
    expect drill.exit_code == 0
    expect drill.stdout.starts_with(
      "10 runs: 10 recovered, 0 blocked, 0 timed out. No rule was broken.\n"
    )

    [.., slowest, "at", "worst", "(seed", seed] =
      drill.stdout.words().list() else panic("a summary")
    repeated = run_command("run factory --seed {seed.trim_suffix(").")} {faults}")
    expect repeated.stdout.ends_with("Settled after {slowest}, with 6 of 6 services home.\n")
  })
}

test "drill exits with its worst run's code" with scenarios {
  with_tool(() => {
    expect run_command("drill blocked --runs 2").exit_code == 1
    expect run_command("drill factory --runs 0").exit_code == 2
    expect run_command("drill factory --runs 2 --seed 7 --timeout 5") == CommandResult {
      exit_code: 3,
      stdout: "2 runs: 0 recovered, 0 blocked, 2 timed out. No rule was broken.\n"
        + "The first to time out had seed 7.\n",
    }
  })
}
