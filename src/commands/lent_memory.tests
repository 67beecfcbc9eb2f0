// Which of a host's own services wait, or are stopped, while it lends memory to a temporary copy.
import server/scenarios { CommandResult, run_command, write_file }
import ../main { calm, with_tool }
import ../samples { amended }

// Temporary names borrows payroll's memory.
const payroll_json = """
  \{"hosts": [
    \{"name": "depot", "memory": 2048, "disk": ["store"]},
    \{"name": "gate", "memory": 2048},
    \{"name": "office", "memory": 4096, "disk": ["names", "payroll"]}],
   "services": [
    \{"name": "names", "home": "gate", "memory": 1024, "emergency": \{"memory": 256}},
    \{"name": "store", "home": "depot", "memory": 2048, "needs": ["names"], "supplies": ["names"]},
    \{"name": "payroll", "home": "office", "memory": 4000}]}
  """

// Names waits a minute for clock. Its temporary copy serves only the store, in payroll's memory.
const clock_json = """
  \{"hosts": [
    \{"name": "depot", "memory": 2048, "disk": ["store"]},
    \{"name": "gate", "memory": 2048, "disk": ["clock"]},
    \{"name": "office", "memory": 4096, "disk": ["names", "payroll"]}],
   "services": [
    \{"name": "names", "home": "gate", "memory": 1024, "needs": ["clock"],
     "emergency": \{"memory": 256, "needs": [], "serves": ["store"]}},
    \{"name": "clock", "home": "gate", "memory": 64, "startup_seconds": 60},
    \{"name": "store", "home": "depot", "memory": 2048, "needs": ["names"],
     "supplies": ["names"]},
    \{"name": "payroll", "home": "office", "memory": 4000}]}
  """

// Gives office a small service, which comes after payroll and fits beside temporary names.
fn with_doors(site: Str) -> Text {
  amended(site, hosts: [`{"name": "office", "disk": ["names", "payroll", "doors"]}`], services: [
    `{"name": "doors", "home": "office", "memory": 16}`,
  ])
}

test "a small service doesn't wait behind a large one, with the memory free" with scenarios {
  with_tool(() => {
    write_file("site", with_doors(payroll_json))

    expect run_command("run site {calm} --wake gate=600") == CommandResult {
      stdout: """
          0s  depot                 wakes
          0s  office                wakes
          0s  office    16/4096 MB  starts doors
          3s  office                doors is ready
          9s  office   272/4096 MB  starts temporary names
         12s  office                temporary names is ready
         13s  depot   2048/2048 MB  starts store, using temporary names on office
         16s  depot                 store is ready
        600s  gate                  wakes
        604s  gate                  fetches names from store on depot
        604s  gate    1024/2048 MB  starts names
        607s  gate                  names is ready
        608s  depot                 switches store to names on gate
        608s  office                begins the handover of temporary names
        610s  office    16/4096 MB  retires temporary names
        611s  office  4016/4096 MB  starts payroll
        614s  office                payroll is ready

        Messages: 2494 sent, 0 lost, 0 duplicated.
        Settled after 614s, with 4 of 4 services home.

        """,
    }
  })
}

test "a small service may wait behind a large one if two copies borrow memory" with scenarios {
  with_tool(() => {
    write_file(
      "site",
      """
        \{"hosts": [
          \{"name": "gate", "memory": 2048},
          \{"name": "depot", "memory": 1024, "disk": ["store"]},
          \{"name": "floor", "memory": 1024, "disk": ["database"]},
          \{"name": "office", "memory": 4096, "disk": ["names", "login", "payroll", "doors"]}],
         "services": [
          \{"name": "names", "home": "gate", "memory": 1024, "needs": ["store"],
           "emergency": \{"memory": 256, "needs": []}},
          \{"name": "store", "home": "depot", "memory": 1024, "needs": ["names"],
           "supplies": ["names"]},
          \{"name": "login", "home": "gate", "memory": 1024, "needs": ["database"],
           "emergency": \{"memory": 256, "needs": []}},
          \{"name": "database", "home": "floor", "memory": 1024, "needs": ["login", "payroll"],
           "supplies": ["login"]},
          \{"name": "payroll", "home": "office", "memory": 3800},
          \{"name": "doors", "home": "office", "memory": 100}]}
        """,
    )

    expect run_command("run site {calm}") == CommandResult {
      stdout: """
         0s  gate                  wakes
         0s  depot                 wakes
         0s  floor                 wakes
         0s  office                wakes
         1s  office   256/4096 MB  starts temporary names
         1s  office   512/4096 MB  starts temporary login
         4s  office                temporary names is ready
         4s  office                temporary login is ready
         5s  depot   1024/1024 MB  starts store, using temporary names on office
         8s  depot                 store is ready
        11s  gate                  fetches names from store on depot
        11s  gate    1024/2048 MB  starts names, using store on depot
        14s  gate                  names is ready
        15s  depot                 switches store to names on gate
        15s  office                begins the handover of temporary names
        17s  office   256/4096 MB  retires temporary names
        18s  office  4056/4096 MB  starts payroll
        21s  office                payroll is ready
        22s  floor   1024/1024 MB  starts database, using temporary login on office, payroll on office
        25s  floor                 database is ready
        28s  gate                  fetches login from database on floor
        28s  gate    2048/2048 MB  starts login, using database on floor
        31s  gate                  login is ready
        32s  floor                 switches database to login on gate
        32s  office                begins the handover of temporary login
        34s  office  3800/4096 MB  retires temporary login
        35s  office  3900/4096 MB  starts doors
        38s  office                doors is ready

        Messages: 398 sent, 0 lost, 0 duplicated.
        Settled after 38s, with 6 of 6 services home.

        """,
    }
  })
}

test "no service is stopped for a temporary copy that nothing waits for" with scenarios {
  with_tool(() => {
    write_file("site", clock_json)
    expect run_command("run site {calm} --downtime 1 --crash gate=100") == CommandResult {
      stdout: """
          0s  depot                 wakes
          0s  gate                  wakes
          0s  office                wakes
          0s  gate      64/2048 MB  starts clock
          1s  office   256/4096 MB  starts temporary names
          4s  office                temporary names is ready
          5s  depot   2048/2048 MB  starts store, using temporary names on office
          8s  depot                 store is ready
         11s  gate                  fetches names from store on depot
         60s  gate                  clock is ready
         61s  gate    1088/2048 MB  starts names, using clock on gate
         64s  gate                  names is ready
         65s  depot                 switches store to names on gate
         65s  office                begins the handover of temporary names
         67s  office     0/4096 MB  retires temporary names
         68s  office  4000/4096 MB  starts payroll
         71s  office                payroll is ready
        100s  gate       0/2048 MB  crashes
        101s  gate                  wakes
        101s  gate      64/2048 MB  starts clock
        161s  gate                  clock is ready
        162s  gate    1088/2048 MB  starts names, using clock on gate
        165s  gate                  names is ready

        Messages: 998 sent, 0 lost, 0 duplicated.
        Settled after 165s, with 4 of 4 services home.

        """,
    }
  })
}

test "the 15 seconds of patience begin when something starts to wait for the copy" with scenarios {
  with_tool(() => {
    write_file("site", clock_json)
    expect run_command("run site {calm} --downtime 1 --crash gate=100 --crash depot=120")
      == CommandResult {
        stdout: """
            0s  depot                 wakes
            0s  gate                  wakes
            0s  office                wakes
            0s  gate      64/2048 MB  starts clock
            1s  office   256/4096 MB  starts temporary names
            4s  office                temporary names is ready
            5s  depot   2048/2048 MB  starts store, using temporary names on office
            8s  depot                 store is ready
           11s  gate                  fetches names from store on depot
           60s  gate                  clock is ready
           61s  gate    1088/2048 MB  starts names, using clock on gate
           64s  gate                  names is ready
           65s  depot                 switches store to names on gate
           65s  office                begins the handover of temporary names
           67s  office     0/4096 MB  retires temporary names
           68s  office  4000/4096 MB  starts payroll
           71s  office                payroll is ready
          100s  gate       0/2048 MB  crashes
          101s  gate                  wakes
          101s  gate      64/2048 MB  starts clock
          120s  depot      0/2048 MB  crashes
          121s  depot                 wakes
          137s  office     0/4096 MB  stops payroll for now, to free memory
          138s  office   256/4096 MB  starts temporary names
          141s  office                temporary names is ready
          142s  depot   2048/2048 MB  starts store, using temporary names on office
          145s  depot                 store is ready
          161s  gate                  clock is ready
          162s  gate    1088/2048 MB  starts names, using clock on gate
          165s  gate                  names is ready
          166s  depot                 switches store to names on gate
          166s  office                begins the handover of temporary names
          168s  office     0/4096 MB  retires temporary names
          169s  office  4000/4096 MB  starts payroll
          172s  office                payroll is ready

          Messages: 1038 sent, 0 lost, 0 duplicated.
          Settled after 172s, with 4 of 4 services home.

          """,
      }
  })
}

test "a wait for software counts as a wait for the temporary store" with scenarios {
  with_tool(() => {
    write_file(
      "site",
      """
        \{"hosts": [
          \{"name": "depot", "memory": 1088, "disk": ["store"]},
          \{"name": "office", "memory": 4096, "disk": ["store", "payroll"]},
          \{"name": "lab", "memory": 512}],
         "services": [
          \{"name": "store", "home": "depot", "memory": 1024, "needs": ["clock"],
           "supplies": ["clock", "labels"], "emergency": \{"memory": 256, "needs": []}},
          \{"name": "clock", "home": "depot", "memory": 64, "startup_seconds": 60},
          \{"name": "payroll", "home": "office", "memory": 4000},
          \{"name": "labels", "home": "lab", "memory": 512}]}
        """,
    )

    expect run_command("run site {calm} --downtime 1 --crash depot=100 --wake lab=130")
      == CommandResult {
        stdout: """
            0s  depot                 wakes
            0s  office                wakes
            1s  office   256/4096 MB  starts temporary store
            4s  office                temporary store is ready
            7s  depot                 fetches clock from temporary store on office
            7s  depot     64/1088 MB  starts clock
           67s  depot                 clock is ready
           68s  depot   1088/1088 MB  starts store, using clock on depot
           71s  depot                 store is ready
           72s  office                begins the handover of temporary store
           74s  office     0/4096 MB  retires temporary store
           75s  office  4000/4096 MB  starts payroll
           78s  office                payroll is ready
          100s  depot      0/1088 MB  crashes
          101s  depot                 wakes
          101s  depot     64/1088 MB  starts clock
          130s  lab                   wakes
          146s  office     0/4096 MB  stops payroll for now, to free memory
          147s  office   256/4096 MB  starts temporary store
          150s  office                temporary store is ready
          153s  lab                   fetches labels from temporary store on office
          153s  lab       512/512 MB  starts labels
          156s  lab                   labels is ready
          161s  depot                 clock is ready
          162s  depot   1088/1088 MB  starts store, using clock on depot
          165s  depot                 store is ready
          166s  office                begins the handover of temporary store
          168s  office     0/4096 MB  retires temporary store
          169s  office  4000/4096 MB  starts payroll
          172s  office                payroll is ready

          Messages: 784 sent, 0 lost, 0 duplicated.
          Settled after 172s, with 4 of 4 services home.

          """,
      }
  })
}

test "a small service isn't stopped along with a large one" with scenarios {
  with_tool(() => {
    write_file("site", with_doors(clock_json))

    expect run_command("run site {calm} --downtime 1 --crash gate=100 --crash depot=100")
      == CommandResult {
        stdout: """
            0s  depot                 wakes
            0s  gate                  wakes
            0s  office                wakes
            0s  gate      64/2048 MB  starts clock
            0s  office    16/4096 MB  starts doors
            1s  office   272/4096 MB  starts temporary names
            3s  office                doors is ready
            4s  office                temporary names is ready
            5s  depot   2048/2048 MB  starts store, using temporary names on office
            8s  depot                 store is ready
           11s  gate                  fetches names from store on depot
           60s  gate                  clock is ready
           61s  gate    1088/2048 MB  starts names, using clock on gate
           64s  gate                  names is ready
           65s  depot                 switches store to names on gate
           65s  office                begins the handover of temporary names
           67s  office    16/4096 MB  retires temporary names
           68s  office  4016/4096 MB  starts payroll
           71s  office                payroll is ready
          100s  depot      0/2048 MB  crashes
          100s  gate       0/2048 MB  crashes
          101s  depot                 wakes
          101s  gate                  wakes
          101s  gate      64/2048 MB  starts clock
          117s  office    16/4096 MB  stops payroll for now, to free memory
          118s  office   272/4096 MB  starts temporary names
          121s  office                temporary names is ready
          122s  depot   2048/2048 MB  starts store, using temporary names on office
          125s  depot                 store is ready
          161s  gate                  clock is ready
          162s  gate    1088/2048 MB  starts names, using clock on gate
          165s  gate                  names is ready
          166s  depot                 switches store to names on gate
          166s  office                begins the handover of temporary names
          168s  office    16/4096 MB  retires temporary names
          169s  office  4016/4096 MB  starts payroll
          172s  office                payroll is ready

          Messages: 1038 sent, 0 lost, 0 duplicated.
          Settled after 172s, with 5 of 5 services home.

          """,
      }
  })
}

test "a service that holds no memory isn't stopped to free some" with scenarios {
  with_tool(() => {
    write_file(
      "site",
      """
        \{"hosts": [
          \{"name": "gate", "memory": 1536, "disk": ["names", "store"]},
          \{"name": "office", "memory": 1024, "disk": ["names", "wiki", "probe"]}],
         "services": [
          \{"name": "names", "home": "gate", "memory": 1024, "needs": ["store"],
           "emergency": \{"memory": 256, "needs": []}},
          \{"name": "store", "home": "gate", "memory": 512, "needs": ["names"]},
          \{"name": "wiki", "home": "office", "memory": 1024},
          \{"name": "probe", "home": "office", "memory": 0, "needs": ["wiki"]}]}
        """,
    )

    expect run_command("run site {calm} --downtime 1 --crash gate=40") == CommandResult {
      stdout: """
         0s  gate                  wakes
         0s  office                wakes
         1s  office   256/1024 MB  starts temporary names
         4s  office                temporary names is ready
         5s  gate     512/1536 MB  starts store, using temporary names on office
         8s  gate                  store is ready
         9s  gate    1536/1536 MB  starts names, using store on gate
        12s  gate                  names is ready
        13s  gate                  switches store to names on gate
        13s  office                begins the handover of temporary names
        15s  office     0/1024 MB  retires temporary names
        16s  office  1024/1024 MB  starts wiki
        19s  office                wiki is ready
        20s  office                starts probe, using wiki on office
        23s  office                probe is ready
        40s  gate       0/1536 MB  crashes
        41s  gate                  wakes
        57s  office     0/1024 MB  stops wiki for now, to free memory
        58s  office   256/1024 MB  starts temporary names
        61s  office                temporary names is ready
        62s  gate     512/1536 MB  starts store, using temporary names on office
        65s  gate                  store is ready
        66s  gate    1536/1536 MB  starts names, using store on gate
        69s  gate                  names is ready
        70s  gate                  switches store to names on gate
        70s  office                begins the handover of temporary names
        72s  office     0/1024 MB  retires temporary names
        73s  office  1024/1024 MB  starts wiki
        76s  office                wiki is ready

        Messages: 153 sent, 0 lost, 0 duplicated.
        Settled after 76s, with 4 of 4 services home.

        """,
    }
  })
}

// Nothing waits for temporary names after the crashes, but it fits while wiki waits for clock.
test "a service is stopped for an earlier one whose memory a temporary copy took" with scenarios {
  with_tool(() => {
    write_file(
      "site",
      """
        \{"hosts": [
          \{"name": "office", "memory": 2048, "disk": ["wiki", "mail", "names"]},
          \{"name": "gate", "memory": 512, "disk": ["names"]},
          \{"name": "floor", "memory": 1024, "disk": ["clock", "login"]}],
         "services": [
          \{"name": "clock", "home": "floor", "memory": 512, "startup_seconds": 40},
          \{"name": "wiki", "home": "office", "memory": 1024, "needs": ["clock"]},
          \{"name": "mail", "home": "office", "memory": 1024},
          \{"name": "login", "home": "floor", "memory": 512, "needs": ["names"]},
          \{"name": "names", "home": "gate", "memory": 512, "needs": ["login", "wiki"],
           "emergency": \{"memory": 1024, "needs": []}}]}
        """,
    )

    crashes = "--crash office=100 --crash floor=100 --crash gate=110"
    expect run_command("run site {calm} --downtime 1 {crashes}") == CommandResult {
      stdout: """
          0s  office                wakes
          0s  gate                  wakes
          0s  floor                 wakes
          0s  floor    512/1024 MB  starts clock
          1s  office  1024/2048 MB  starts temporary names
          4s  office                temporary names is ready
          5s  floor   1024/1024 MB  starts login, using temporary names on office
          8s  floor                 login is ready
         40s  floor                 clock is ready
         41s  office  2048/2048 MB  starts wiki, using clock on floor
         44s  office                wiki is ready
         45s  gate      512/512 MB  starts names, using login on floor, wiki on office
         48s  gate                  names is ready
         49s  office                begins the handover of temporary names
         49s  floor                 switches login to names on gate
         51s  office  1024/2048 MB  retires temporary names
         52s  office  2048/2048 MB  starts mail
         55s  office                mail is ready
        100s  office     0/2048 MB  crashes
        100s  floor      0/1024 MB  crashes
        101s  office                wakes
        101s  floor                 wakes
        101s  office  1024/2048 MB  starts mail
        101s  floor    512/1024 MB  starts clock
        103s  floor   1024/1024 MB  starts login, using names on gate
        104s  office                mail is ready
        106s  floor                 login is ready
        110s  gate        0/512 MB  crashes
        111s  gate                  wakes
        112s  office  2048/2048 MB  starts temporary names
        115s  office                temporary names is ready
        141s  floor                 clock is ready
        157s  office  1024/2048 MB  stops mail for now, to free memory
        158s  office  2048/2048 MB  starts wiki, using clock on floor
        161s  office                wiki is ready
        162s  gate      512/512 MB  starts names, using login on floor, wiki on office
        165s  gate                  names is ready
        166s  office                begins the handover of temporary names
        168s  office  1024/2048 MB  retires temporary names
        169s  office  2048/2048 MB  starts mail
        172s  office                mail is ready

        Messages: 1032 sent, 0 lost, 0 duplicated.
        Settled after 172s, with 5 of 5 services home.

        """,
    }
  })
}
