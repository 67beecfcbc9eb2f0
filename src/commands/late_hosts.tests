// Handovers that go ahead without a host that hasn't woken, and what it gets once it has.
import server/scenarios { CommandResult, run_command, write_file }
import ../main { calm, with_tool }
import ../samples { amended }

// Temporary names borrows payroll's memory, and the lab's label printer might use it.
const lab_json = """
  \{"hosts": [
    \{"name": "depot", "memory": 4096, "disk": ["store"]},
    \{"name": "gate", "memory": 2048},
    \{"name": "office", "memory": 4096, "disk": ["names", "payroll"]},
    \{"name": "lab", "memory": 1024, "disk": ["labels"]}],
   "services": [
    \{"name": "names", "home": "gate", "memory": 1024, "emergency": \{"memory": 256}},
    \{"name": "store", "home": "depot", "memory": 2048, "needs": ["names"], "supplies": ["names"]},
    \{"name": "payroll", "home": "office", "memory": 4000},
    \{"name": "labels", "home": "lab", "memory": 512, "needs": ["names"]}]}
  """

const dock_json = `{"name": "dock", "memory": 1024, "disk": ["scales"]}`
const scales_json = `{"name": "scales", "home": "dock", "memory": 256, "needs": ["names"]}`

test "a handover goes ahead without a host that hasn't woken" with scenarios {
  with_tool(() => {
    write_file("site", lab_json)
    expect run_command("run site {calm} --wake lab=600") == CommandResult {
      stdout: """
          0s  depot                 wakes
          0s  gate                  wakes
          0s  office                wakes
          1s  office   256/4096 MB  starts temporary names
          4s  office                temporary names is ready
          5s  depot   2048/4096 MB  starts store, using temporary names on office
          8s  depot                 store is ready
         11s  gate                  fetches names from store on depot
         11s  gate    1024/2048 MB  starts names
         14s  gate                  names is ready
         15s  depot                 switches store to names on gate
         15s  office                begins the handover of temporary names
         17s  office     0/4096 MB  retires temporary names
         18s  office  4000/4096 MB  starts payroll
         21s  office                payroll is ready
        600s  lab                   wakes
        602s  lab      512/1024 MB  starts labels, using names on gate
        605s  lab                   labels is ready

        Messages: 4864 sent, 0 lost, 0 duplicated.
        Settled after 605s, with 4 of 4 services home.

        """,
    }
  })
}

test "a drill's handovers go ahead without a late host" with scenarios {
  with_tool(() => {
    slow_payroll = `{"name": "payroll", "startup_seconds": 120}`
    write_file("site", amended(lab_json, services: [slow_payroll]))
    expect run_command("drill site {calm} --runs 2 --wake lab=600") == CommandResult {
      stdout: """
        2 runs: 2 recovered, 0 blocked, 0 timed out. No rule was broken.
        Settled after 605s at best, 605s at the median and 605s at worst (seed 2).

        """,
    }
  })
}

test "several handovers go ahead without the same late host" with scenarios {
  with_tool(() => {
    // Both of the factory's temporary copies serve any service here, so the lab might use them.
    site = amended(
      samples.factory_json,
      hosts: [
        `{"name": "floor", "disk": ["database", "orders"]}`,
        `{"name": "lab", "memory": 1024, "disk": ["labels"]}`,
      ],
      services: [
        `{"name": "names", "emergency": {"memory": 256}}`,
        `{"name": "login", "emergency": {"memory": 128, "needs": []}}`,
        `{"name": "labels", "home": "lab", "memory": 512, "needs": ["names", "login"]}`,
      ],
    )

    write_file("site", site)

    expect run_command("run site {calm} --wake lab=300") == CommandResult {
      stdout: """
          0s  depot                 wakes
          0s  gate                  wakes
          0s  office                wakes
          0s  floor                 wakes
          1s  gate     128/2048 MB  starts temporary login
          1s  office   256/4096 MB  starts temporary names
          4s  gate                  temporary login is ready
          4s  office                temporary names is ready
          5s  depot   2048/4096 MB  starts store, using temporary names on office
          5s  floor   4096/8192 MB  starts database, using temporary names on office, temporary login on gate
         13s  depot                 store is ready
         15s  floor                 database is ready
         16s  gate                  fetches names from store on depot
         16s  gate     640/2048 MB  starts login, using temporary names on office, database on floor
         16s  gate    1664/2048 MB  starts names
         16s  floor   6144/8192 MB  starts orders, using temporary login on gate, database on floor
         19s  gate                  login is ready
         19s  gate                  names is ready
         19s  floor                 orders is ready
         20s  depot                 switches store to names on gate
         20s  gate                  begins the handover of temporary login
         20s  gate                  switches login to names on gate
         20s  office                begins the handover of temporary names
         20s  floor                 switches database to names on gate
         20s  floor                 switches database to login on gate
         20s  floor                 switches orders to login on gate
         22s  gate    1536/2048 MB  retires temporary login
         22s  office     0/4096 MB  retires temporary names
         23s  office  4000/4096 MB  starts payroll
         26s  office                payroll is ready
        300s  lab                   wakes
        302s  lab      512/1024 MB  starts labels, using names on gate, login on gate
        305s  lab                   labels is ready

        Messages: 4300 sent, 0 lost, 0 duplicated.
        Settled after 305s, with 7 of 7 services home.

        """,
    }
  })
}

test "a handover can't begin until the replacement's host is awake" with scenarios {
  with_tool(() => {
    write_file("site", lab_json)
    expect run_command("run site {calm} --wake gate=50 --wake lab=200") == CommandResult {
      stdout: """
          0s  depot                 wakes
          0s  office                wakes
          9s  office   256/4096 MB  starts temporary names
         12s  office                temporary names is ready
         13s  depot   2048/4096 MB  starts store, using temporary names on office
         16s  depot                 store is ready
         50s  gate                  wakes
         54s  gate                  fetches names from store on depot
         54s  gate    1024/2048 MB  starts names
         57s  gate                  names is ready
         58s  depot                 switches store to names on gate
         58s  office                begins the handover of temporary names
         60s  office     0/4096 MB  retires temporary names
         61s  office  4000/4096 MB  starts payroll
         64s  office                payroll is ready
        200s  lab                   wakes
        202s  lab      512/1024 MB  starts labels, using names on gate
        205s  lab                   labels is ready

        Messages: 1514 sent, 0 lost, 0 duplicated.
        Settled after 205s, with 4 of 4 services home.

        """,
    }
  })
}

test "a handover waits for a late host that has woken, and not for one that hasn't" with scenarios {
  with_tool(() => {
    write_file("site", amended(lab_json, [dock_json], [scales_json]))

    expect run_command("run site {calm} --wake lab=5 --wake dock=90") == CommandResult {
      stdout: """
         0s  depot                 wakes
         0s  gate                  wakes
         0s  office                wakes
         1s  office   256/4096 MB  starts temporary names
         4s  office                temporary names is ready
         5s  lab                   wakes
         5s  depot   2048/4096 MB  starts store, using temporary names on office
         7s  lab      512/1024 MB  starts labels, using temporary names on office
         8s  depot                 store is ready
        10s  lab                   labels is ready
        11s  gate                  fetches names from store on depot
        11s  gate    1024/2048 MB  starts names
        14s  gate                  names is ready
        15s  depot                 switches store to names on gate
        15s  office                begins the handover of temporary names
        15s  lab                   switches labels to names on gate
        17s  office     0/4096 MB  retires temporary names
        18s  office  4000/4096 MB  starts payroll
        21s  office                payroll is ready
        90s  dock                  wakes
        92s  dock     256/1024 MB  starts scales, using names on gate
        95s  dock                  scales is ready

        Messages: 1158 sent, 0 lost, 0 duplicated.
        Settled after 95s, with 5 of 5 services home.

        """,
    }
  })
}

test "a late host starts on a temporary copy that stays for good" with scenarios {
  with_tool(() => {
    // No store supplies names, and payroll leaves room for its temporary copy.
    changes = [`{"name": "store", "supplies": []}`, `{"name": "payroll", "memory": 2048}`]
    write_file("site", amended(lab_json, services: changes))
    expect run_command("run site {calm} --wake lab=60") == CommandResult {
      exit_code: 1,
      stdout: """
         0s  depot                 wakes
         0s  gate                  wakes
         0s  office                wakes
         0s  office  2048/4096 MB  starts payroll
         1s  office  2304/4096 MB  starts temporary names
         3s  office                payroll is ready
         4s  office                temporary names is ready
         5s  depot   2048/4096 MB  starts store, using temporary names on office
         8s  depot                 store is ready
        60s  lab                   wakes
        62s  lab      512/1024 MB  starts labels, using temporary names on office
        65s  lab                   labels is ready

        Blocked:
          names waits for its software, which isn't on gate or in any store.

        Messages: 336 sent, 0 lost, 0 duplicated.
        Settled after 65s, with 3 of 4 services home.
        Still in emergency mode: temporary names on office.

        """,
    }
  })
}

test "a late host gets its own services and a dead host's stand-in" with scenarios {
  with_tool(() => {
    site = amended(
      lab_json,
      hosts: [`{"name": "lab", "disk": ["labels", "scales"]}`, dock_json],
      services: [scales_json, `{"name": "scales", "emergency": {"memory": 128}}`],
    )

    write_file("site", site)

    expect run_command("run site {calm} --dead dock --wake lab=120") == CommandResult {
      exit_code: 1,
      stdout: """
          0s  depot                 wakes
          0s  gate                  wakes
          0s  office                wakes
          1s  office   256/4096 MB  starts temporary names
          4s  office                temporary names is ready
          5s  depot   2048/4096 MB  starts store, using temporary names on office
          8s  depot                 store is ready
         11s  gate                  fetches names from store on depot
         11s  gate    1024/2048 MB  starts names
         14s  gate                  names is ready
         15s  depot                 switches store to names on gate
         15s  office                begins the handover of temporary names
         17s  office     0/4096 MB  retires temporary names
         18s  office  4000/4096 MB  starts payroll
         21s  office                payroll is ready
        120s  lab                   wakes
        122s  lab      512/1024 MB  starts labels, using names on gate
        122s  lab      640/1024 MB  starts temporary scales, using names on gate
        125s  lab                   labels is ready
        125s  lab                   temporary scales is ready

        Lost with dock:
          scales runs on lab in emergency mode.

        Messages: 1024 sent, 0 lost, 0 duplicated.
        Settled after 125s, with 4 of 5 services home.
        Still in emergency mode: temporary scales on lab.

        """,
    }
  })
}
