// These tests run the real main on a simulated machine.
import server/scenarios { CommandResult, run_command, write_file }
import ./samples

const blocked_json: [u8] = embed "../sites/blocked.json"

fn with_tool(scene: fn()) {
  scenarios.run(main, autostart: false, () => {
    write_file("factory", samples.factory_json)
    write_file("blocked", blocked_json)
    scene()
  })
}

test "plan prints the recovery sequence" with scenarios {
  with_tool(() => {
    expect run_command("plan factory") == CommandResult {
      stdout: """
        1. Start temporary names on office (256 MB)
        2. Start store on depot (2048 MB)
        3. Start temporary login on gate (128 MB)
        4. Fetch and start names on gate (1024 MB), then retire temporary names on office
        5. Start database on floor (4096 MB)
        6. Start login on gate (512 MB), then retire temporary login on gate
        7. Fetch and start orders on floor (2048 MB)
        8. Start payroll on office (4000 MB)

        The plan brings 6 of 6 services home.

        """,
    }
  })
}

test "plan prints the loops that stay blocked" with scenarios {
  with_tool(() => {
    expect run_command("plan blocked") == CommandResult {
      exit_code: 1,
      stdout: """
        1. Start payroll on office (4000 MB)

        Blocked loop: names -> store -> names
          names waits for its software from store.
            No host has its software, or can fetch it, for a temporary copy.
          store waits for names to be ready.
            It has no emergency mode.

        Blocked loop: login -> database -> login
          login waits for names to be ready, and for database to be ready.
            A temporary copy wouldn't be enough, as the loop has other waits too.
          database waits for names to be ready, and for login to be ready.
            It has no emergency mode.

        Also blocked:
          orders waits for login to be ready, and for database to be ready, and for its software from store.

        The plan brings 1 of 6 services home.

        """,
    }
  })
}

test "a site that's missing or wrong is refused" with scenarios {
  with_tool(() => {
    expect run_command("plan x")
      == CommandResult { exit_code: 2, stderr: "coldstart: \"x\": no such file or folder\n" }

    write_file("x", `{"hosts":[],"services":[{"name":"a","home":"h","memory":1}]}`)
    expect run_command("plan x") == CommandResult {
      exit_code: 2,
      stderr: "coldstart: a mentions h, but no host has that name\n",
    }
  })
}

const calm = "--wake-within 0 --loss 0 --duplicates 0 --delay 1"

// The loop from SPEC.md, and nothing else.
const small_json = """
  \{"hosts": [
    \{"name": "depot", "memory": 8, "disk": ["store", "names"]},
    \{"name": "gate", "memory": 4}],
   "services": [
    \{"name": "store", "home": "depot", "memory": 6, "needs": ["names"], "supplies": ["names"]},
    \{"name": "names", "home": "gate", "memory": 4, "emergency": \{"memory": 2}}]}
  """

test "run prints what each host does" with scenarios {
  with_tool(() => {
    write_file("small", small_json)
    expect run_command("run small {calm} --wake gate=2 --crash gate=15 --downtime 1")
      == CommandResult {
        stdout: """
           0s  depot          wakes
           2s  gate           wakes
           3s  depot  2/8 MB  starts temporary names
           6s  depot          temporary names is ready
           7s  depot  8/8 MB  starts store, using temporary names on depot
          10s  depot          store is ready
          13s  gate           fetches names from store on depot
          13s  gate   4/4 MB  starts names
          15s  gate   0/4 MB  crashes
          16s  gate           wakes
          16s  gate   4/4 MB  starts names
          19s  gate           names is ready
          20s  depot          begins the handover of temporary names
          20s  depot          switches store to names on gate
          22s  depot  6/8 MB  retires temporary names

          Messages: 47 sent, 0 lost, 0 duplicated.
          Settled after 22s, with 2 of 2 services home.

          """,
      }
  })
}

test "run tells a blocked site from one that ran out of time" with scenarios {
  with_tool(() => {
    blocked = run_command("run blocked")
    expect blocked.exit_code == 1
      and blocked.stdout.contains("Blocked loop: names -> store -> names")
    expect blocked.stdout.ends_with("with 1 of 6 services home.\n")

    write_file("small", small_json)
    late = run_command("run small --wake-within 0 --loss 100 --timeout 60")
    expect late.exit_code == 3 and late.stdout.ends_with("""
      Timed out after 60s, with 1 of 2 services home.
      Not settled: temporary names on depot, store on depot, names on gate.

      """)
  })
}

test "a fault that makes no sense is refused" with scenarios {
  with_tool(() => {
    expect run_command("run factory --crash attic=5")
      == CommandResult { exit_code: 2, stderr: "coldstart: no host is named attic\n" }
    option = each("--loss 101", "--delay 0", "--downtime 0", "--wake gate=-1")
    expect run_command("run factory {option}").exit_code == 2
  })
}

test "a fault can name a host that has = in its name" with scenarios {
  with_tool(() => {
    write_file("site", `{"hosts": [{"name": "rack=7", "memory": 1}], "services": []}`)
    expect run_command("run site --wake rack=7=3 --crash rack=7=5 --downtime 1").stdout
      .starts_with("3s  rack=7    wakes\n5s  rack=7    crashes\n6s  rack=7    wakes\n")
  })
}

test "a fault can name any host that a site can have" with scenarios {
  with_tool(() => {
    pieces: List<Text> = ["", "é", "7", "=", "-", ",", ":"]
    for first in pieces[1..] {
      for name in pieces.map(second => first + second) {
        write_file("site", `{"hosts": [{"name": "` + name + `", "memory": 1}], "services": []}`)
        expect run_command("run site --wake={name}=3").stdout.starts_with("3s  {name}    wakes\n")
      }
    }
  })
}

test "drill sums up many runs, and names a seed that run repeats" with scenarios {
  with_tool(() => {
    faults = "--crashes 3 --loss 30"
    drill = run_command("drill factory --runs 10 {faults}")
    expect drill.exit_code == 0
    expect drill.stdout.starts_with(
      "10 runs: 10 recovered, 0 blocked, 0 timed out. No rule was broken.\n"
    )

    [.., slowest, "at", "worst", "(seed", seed] =
      drill.stdout.words().list() else panic("a summary")
    repeated = run_command("run factory --seed {seed.trim_suffix(").")} {faults}")
    expect repeated.stdout.ends_with("Settled after {slowest}, with 6 of 6 services home.\n")
  })
}

test "drill exits with its worst run's code" with scenarios {
  with_tool(() => {
    expect run_command("drill blocked --runs 2").exit_code == 1
    expect run_command("drill factory --runs 0").exit_code == 2
    expect run_command("drill factory --runs 2 --seed 7 --timeout 5") == CommandResult {
      exit_code: 3,
      stdout: "2 runs: 0 recovered, 0 blocked, 2 timed out. No rule was broken.\n"
        + "The first to time out had seed 7.\n",
    }
  })
}

test "a service that waits for itself is shown once" with scenarios {
  with_tool(() => {
    write_file(
      "site",
      """
        \{"hosts": [\{"name": "depot", "memory": 4096, "disk": []}],
         "services": [\{"name": "store", "home": "depot", "memory": 2048, "supplies": ["store"]}]}
        """,
    )

    explanation = """
      Blocked loop: store -> store
        store waits for its software from store.
          It has no emergency mode.


      """

    expect run_command("plan site") == CommandResult {
      exit_code: 1,
      stdout: "{explanation}The plan brings 0 of 1 service home.\n",
    }

    expect run_command("run site --wake-within 0") == CommandResult {
      exit_code: 1,
      stdout: "0s  depot    wakes\n\n{explanation}Messages: 0 sent, 0 lost, 0 duplicated.\n"
        + "Settled after 0s, with 0 of 1 service home.\n",
    }

    expect run_command("drill site --runs 1").stdout.starts_with("{explanation}1 run: ")
  })
}

test "a service whose temporary copy holds its memory is shown once" with scenarios {
  with_tool(() => {
    write_file(
      "site",
      """
        \{"hosts": [
          \{"name": "gate", "memory": 1024, "disk": ["names"]},
          \{"name": "depot", "memory": 2048, "disk": ["store"]}],
         "services": [
          \{"name": "names", "home": "gate", "memory": 1024, "needs": ["store"],
           "emergency": \{"memory": 256, "needs": []}},
          \{"name": "store", "home": "depot", "memory": 2048, "needs": ["names"]}]}
        """,
    )

    expect run_command("plan site") == CommandResult {
      exit_code: 1,
      stdout: """
        1. Start temporary names on gate (256 MB)
        2. Start store on depot (2048 MB)

        Blocked loop: names -> names
          names waits for memory on gate that's held by temporary names.
            Its temporary copy runs, and can't hand over.

        The plan brings 1 of 2 services home.

        """,
    }
  })
}

test "a temporary copy that would help nothing isn't started" with scenarios {
  with_tool(() => {
    write_file(
      "site",
      """
        \{"hosts": [
          \{"name": "gate", "memory": 1536, "disk": ["names", "login"]},
          \{"name": "office", "memory": 1280, "disk": ["login"]}],
         "services": [
          \{"name": "names", "home": "gate", "memory": 1024, "needs": ["clock"],
           "emergency": \{"needs": ["login"]}},
          \{"name": "login", "home": "office", "memory": 1024, "needs": ["names"],
           "emergency": \{"needs": []}},
          \{"name": "clock", "home": "office", "memory": 256}]}
        """,
    )

    expect run_command("plan site") == CommandResult {
      exit_code: 1,
      stdout: """
        Blocked:
          names waits for clock to be ready.
          login waits for names to be ready.
          clock waits for its software, which isn't on office or in any store.

        The plan brings 0 of 3 services home.

        """,
    }

    expect not run_command("run site").stdout.contains("temporary")
  })
}

// names needs clock and gets its software from store, which both need names. Only kiosk has the
// software for a temporary names.
fn kiosk_json(kiosk_memory: Int, depot_disk: Str) -> Text {
  """
    \{"hosts": [
      \{"name": "kiosk", "memory": {kiosk_memory}, "disk": ["names"]},
      \{"name": "gate", "memory": 1024, "disk": []},
      \{"name": "depot", "memory": 2304, "disk": {depot_disk}}],
     "services": [
      \{"name": "names", "home": "gate", "memory": 1024, "needs": ["clock"],
       "emergency": \{"memory": 256, "needs": []}},
      \{"name": "clock", "home": "depot", "memory": 256, "needs": ["names"]},
      \{"name": "store", "home": "depot", "memory": 2048, "needs": ["names"], "supplies": ["names"]}]}
    """
}

test "a lack of room is named though a service outside the loop has to start too" with scenarios {
  with_tool(() => {
    write_file("site", kiosk_json(128, `["store", "clock"]`))
    explanation = """
      Blocked loop: names -> clock -> names
        names waits for clock to be ready, and for its software from store.
          No host that could run its temporary copy can spare 256 MB until the handover.
        clock waits for names to be ready.
          It has no emergency mode.

      Also blocked:
        store waits for names to be ready.


      """

    expect run_command("plan site") == CommandResult {
      exit_code: 1,
      stdout: "{explanation}The plan brings 0 of 3 services home.\n",
    }

    expect run_command("run site").stdout.contains(explanation)
    expect run_command("drill site --runs 1").stdout.starts_with(explanation)

    write_file("site", kiosk_json(256, `["store", "clock"]`))
    expect run_command("plan site") == CommandResult {
      stdout: """
        1. Start temporary names on kiosk (256 MB)
        2. Start clock on depot (256 MB)
        3. Start store on depot (2048 MB)
        4. Fetch and start names on gate (1024 MB), then retire temporary names on kiosk

        The plan brings 3 of 3 services home.

        """,
    }
  })
}

test "a temporary copy isn't enough if its service would stay down even so" with scenarios {
  with_tool(() => {
    write_file("site", kiosk_json(128, `["clock"]`))
    expect run_command("plan site") == CommandResult {
      exit_code: 1,
      stdout: """
        Blocked loop: names -> clock -> names
          names waits for clock to be ready, and for its software from store.
            A temporary copy wouldn't be enough, as the loop has other waits too.
          clock waits for names to be ready.
            It has no emergency mode.

        Also blocked:
          store waits for names to be ready, and for its software, which isn't on depot or in any store.

        The plan brings 0 of 3 services home.

        """,
    }
  })
}

// names can never get home, so its temporary copy stays on office, which has room for one more.
fn office_json(services: Str, names_needs: Str = "[]") -> Text {
  """
    \{"hosts": [
      \{"name": "gate", "memory": 1024, "disk": []},
      \{"name": "office", "memory": 2048, "disk": ["names", "wiki", "login"]},
      \{"name": "floor", "memory": 1024, "disk": ["orders", "payroll"]}],
     "services": [
      \{"name": "names", "home": "gate", "memory": 1024, "needs": {names_needs},
       "emergency": \{"memory": 256, "needs": []}},
      {services},
      \{"name": "orders", "home": "floor", "memory": 512, "needs": ["login"]},
      \{"name": "payroll", "home": "floor", "memory": 512, "needs": ["orders"]}]}
    """
}

const wiki_json = `{"name": "wiki", "home": "office", "memory": 1024, "needs": ["names"]}`
const login_json = `{"name": "login", "home": "office", "memory": 1024, "needs": ["names"]}`

const login_steps = """
  1. Start temporary names on office (256 MB)
  2. Start login on office (1024 MB)
  3. Start orders on floor (512 MB)
  4. Start payroll on floor (512 MB)

  """

test "the memory that's left goes to the service that brings the most home" with scenarios {
  with_tool(() => {
    write_file("site", office_json(each("{wiki_json}, {login_json}", "{login_json}, {wiki_json}")))
    explanation = """
      Blocked:
        names waits for its software, which isn't on gate or in any store.
        wiki waits for memory on office that's held by temporary names.

      """

    expect run_command("plan site") == CommandResult {
      exit_code: 1,
      stdout: "{login_steps}\n{explanation}\nThe plan brings 3 of 5 services home.\n",
    }

    expect run_command("run site {calm}") == CommandResult {
      exit_code: 1,
      stdout: """
         0s  gate                  wakes
         0s  office                wakes
         0s  floor                 wakes
         1s  office   256/2048 MB  starts temporary names
         4s  office                temporary names is ready
         5s  office  1280/2048 MB  starts login, using temporary names on office
         8s  office                login is ready
         9s  floor    512/1024 MB  starts orders, using login on office
        12s  floor                 orders is ready
        13s  floor   1024/1024 MB  starts payroll, using orders on floor
        16s  floor                 payroll is ready

        {explanation}
        Messages: 68 sent, 0 lost, 0 duplicated.
        Settled after 16s, with 3 of 5 services home.
        Still in emergency mode: temporary names on office.

        """,
    }

    expect run_command("drill site --runs 3 --crashes 3").stdout
      .starts_with("{explanation}\n3 runs: 0 recovered, 3 blocked, 0 timed out.")
  })
}

test "a service gets no memory for the sake of a handover that can't happen" with scenarios {
  with_tool(() => {
    write_file("site", office_json("{login_json}, {wiki_json}", names_needs: `["wiki"]`))
    expect run_command("plan site") == CommandResult {
      exit_code: 1,
      stdout: """
        {login_steps}
        Blocked loop: names -> wiki -> names
          names waits for wiki to be ready, and for its software, which isn't on gate or in any store.
            Its temporary copy runs, and can't hand over.
          wiki waits for memory on office that's held by temporary names.
            It has no emergency mode.

        The plan brings 3 of 5 services home.

        """,
    }
  })
}

test "two small services get the memory before one large one" with scenarios {
  with_tool(() => {
    write_file(
      "site",
      """
        \{"hosts": [
          \{"name": "gate", "memory": 1024, "disk": []},
          \{"name": "office", "memory": 2048, "disk": ["names", "wiki", "mail", "print"]}],
         "services": [
          \{"name": "names", "home": "gate", "memory": 1024,
           "emergency": \{"memory": 256, "needs": []}},
          \{"name": "wiki", "home": "office", "memory": 1600, "needs": ["names"]},
          \{"name": "mail", "home": "office", "memory": 224, "needs": ["names"]},
          \{"name": "print", "home": "office", "memory": 224, "needs": ["mail"]}]}
        """,
    )

    expect run_command("plan site") == CommandResult {
      exit_code: 1,
      stdout: """
        1. Start temporary names on office (256 MB)
        2. Start mail on office (224 MB)
        3. Start print on office (224 MB)

        Blocked:
          names waits for its software, which isn't on gate or in any store.
          wiki waits for memory on office that's held by temporary names.

        The plan brings 2 of 4 services home.

        """,
    }
  })
}

test "the choices on two hosts are made together" with scenarios {
  with_tool(() => {
    write_file(
      "site",
      """
        \{"hosts": [
          \{"name": "gate", "memory": 2048, "disk": []},
          \{"name": "office", "memory": 2048, "disk": ["names", "wiki", "login"]},
          \{"name": "floor", "memory": 2048, "disk": ["clock", "print", "database"]},
          \{"name": "lab", "memory": 512, "disk": ["orders"]}],
         "services": [
          \{"name": "names", "home": "gate", "memory": 1024,
           "emergency": \{"memory": 256, "needs": []}},
          \{"name": "clock", "home": "gate", "memory": 1024, "needs": ["names"],
           "emergency": \{"memory": 128}},
          \{"name": "wiki", "home": "office", "memory": 1024, "needs": ["clock"]},
          \{"name": "print", "home": "floor", "memory": 1024, "needs": ["clock"]},
          \{"name": "login", "home": "office", "memory": 1024, "needs": ["clock"]},
          \{"name": "database", "home": "floor", "memory": 1024, "needs": ["login"]},
          \{"name": "orders", "home": "lab", "memory": 512, "needs": ["database"]}]}
        """,
    )

    expect run_command("plan site") == CommandResult {
      exit_code: 1,
      stdout: """
        1. Start temporary names on office (256 MB)
        2. Start temporary clock on floor (128 MB)
        3. Start login on office (1024 MB)
        4. Start database on floor (1024 MB)
        5. Start orders on lab (512 MB)

        Blocked:
          names waits for its software, which isn't on gate or in any store.
          clock waits for its software, which isn't on gate or in any store.
          wiki waits for memory on office that's held by temporary names.
          print waits for memory on floor that's held by temporary clock.

        The plan brings 3 of 7 services home.

        """,
    }
  })
}

test "a drill whose last seed is too large for run is refused" with scenarios {
  with_tool(() => {
    expect run_command("drill factory --seed 72057594037927936 --runs 5") == CommandResult {
      exit_code: 2,
      stderr: "coldstart: --seed is too large for 5 runs, as no seed may be above 72057594037927936\n",
    }
  })
}

test "a drill runs just if run accepts its last seed, and names only seeds that repeat"
    with scenarios {
  with_tool(() => {
    (first, runs) = (72057594037927936 - each(0..4), each(1..5))
    drill = run_command("drill factory --seed {first} --runs {runs}")
    if run_command("run factory --seed {first + runs - 1}").exit_code == 2 {
      expect drill.exit_code == 2 and drill.stdout.is_empty()
      expect drill.stderr.contains("--seed") and drill.stderr.lines().size == 1
    } else {
      [.., slowest, "at", "worst", "(seed", seed] =
        drill.stdout.words().list() else panic("a summary")
      repeated = run_command("run factory --seed {seed.trim_suffix(").")}")
      expect repeated.stdout.ends_with("Settled after {slowest}, with 6 of 6 services home.\n")
    }
  })
}

test "a slip of the finger is refused before anything runs" with scenarios {
  with_tool(() => {
    expect run_command("run factory --wake gate=604801") == CommandResult {
      exit_code: 2,
      stderr: "coldstart: --wake takes HOST=SECOND, with a second from 0 to 604800 (see --help)\n",
    }
  })
}

test "every time and count of an incident is accepted up to its limit, and no further"
    with scenarios {
  with_tool(() => {
    (option, prefix, limit) = each(
      ("--wake", "gate=", 604_800),
      ("--crash", "gate=", 604_800),
      ("--wake-within", "", 604_800),
      ("--crash-within", "", 604_800),
      ("--downtime", "", 604_800),
      ("--crashes", "", 1_000_000),
    )

    command = each("run", "drill")
    for value in [limit + 1, 4_000_000_000, 1 << 40] {
      refused = run_command("{command} factory {option} {prefix}{value}")
      expect refused.exit_code == 2 and refused.stdout.is_empty()
      expect refused.stderr.starts_with("coldstart: {option} ") and refused.stderr.lines().size == 1
    }

    // The site is read only once the options are accepted. test/run.sh runs the limits in full.
    expect run_command("{command} x {option} {prefix}{limit}").stderr.contains("no such file")
  })
}

test "a service that holds no memory isn't stopped to free some" with scenarios {
  with_tool(() => {
    write_file(
      "site",
      """
        \{"hosts": [
          \{"name": "gate", "memory": 1536, "disk": ["names", "store"]},
          \{"name": "office", "memory": 1024, "disk": ["names", "wiki", "probe"]}],
         "services": [
          \{"name": "names", "home": "gate", "memory": 1024, "needs": ["store"],
           "emergency": \{"memory": 256, "needs": []}},
          \{"name": "store", "home": "gate", "memory": 512, "needs": ["names"]},
          \{"name": "wiki", "home": "office", "memory": 1024},
          \{"name": "probe", "home": "office", "memory": 0, "needs": ["wiki"]}]}
        """,
    )

    expect run_command("run site {calm} --downtime 1 --crash gate=40") == CommandResult {
      stdout: """
         0s  gate                  wakes
         0s  office                wakes
         1s  office   256/1024 MB  starts temporary names
         4s  office                temporary names is ready
         5s  gate     512/1536 MB  starts store, using temporary names on office
         8s  gate                  store is ready
         9s  gate    1536/1536 MB  starts names, using store on gate
        12s  gate                  names is ready
        13s  gate                  switches store to names on gate
        13s  office                begins the handover of temporary names
        15s  office     0/1024 MB  retires temporary names
        16s  office  1024/1024 MB  starts wiki
        19s  office                wiki is ready
        20s  office                starts probe, using wiki on office
        23s  office                probe is ready
        40s  gate       0/1536 MB  crashes
        41s  gate                  wakes
        57s  office     0/1024 MB  stops wiki for now, to free memory
        58s  office   256/1024 MB  starts temporary names
        61s  office                temporary names is ready
        62s  gate     512/1536 MB  starts store, using temporary names on office
        65s  gate                  store is ready
        66s  gate    1536/1536 MB  starts names, using store on gate
        69s  gate                  names is ready
        70s  gate                  switches store to names on gate
        70s  office                begins the handover of temporary names
        72s  office     0/1024 MB  retires temporary names
        73s  office  1024/1024 MB  starts wiki
        76s  office                wiki is ready

        Messages: 153 sent, 0 lost, 0 duplicated.
        Settled after 76s, with 4 of 4 services home.

        """,
    }
  })
}

// Either spare or office can run temporary names.
const spare_json = """
  \{"hosts": [
    \{"name": "depot", "memory": 2048, "disk": ["store"]},
    \{"name": "gate", "memory": 1024, "disk": []},
    \{"name": "spare", "memory": 4096, "disk": ["names"]},
    \{"name": "office", "memory": 1024, "disk": ["names", "wiki"]}],
   "services": [
    \{"name": "names", "home": "gate", "memory": 1024,
     "emergency": \{"memory": 256, "serves": ["store"]}},
    \{"name": "store", "home": "depot", "memory": 2048,
     "needs": ["names"], "supplies": ["names"]},
    \{"name": "wiki", "home": "office", "memory": 512, "needs": ["names"]}]}
  """

test "a temporary copy goes to a host that's alive" with scenarios {
  with_tool(() => {
    write_file("site", spare_json)
    expect run_command("plan site --dead spare") == CommandResult {
      stdout: """
        1. Start temporary names on office (256 MB)
        2. Start store on depot (2048 MB)
        3. Fetch and start names on gate (1024 MB), then retire temporary names on office
        4. Start wiki on office (512 MB)

        The plan brings 3 of 3 services home.

        """,
    }
  })
}

test "a lost service's copy keeps its limits, and what's lost closes no loop" with scenarios {
  with_tool(() => {
    write_file(
      "site",
      """
        \{"hosts": [
          \{"name": "depot", "memory": 2048, "disk": ["store"]},
          \{"name": "gate", "memory": 2048, "disk": ["login"]},
          \{"name": "office", "memory": 2048, "disk": ["names", "wiki", "payroll"]}],
         "services": [
          \{"name": "names", "home": "gate", "memory": 1024,
           "emergency": \{"memory": 256, "serves": ["store"]}},
          \{"name": "store", "home": "depot", "memory": 2048,
           "needs": ["names"], "supplies": ["names"]},
          \{"name": "login", "home": "gate", "memory": 512, "needs": ["payroll"]},
          \{"name": "wiki", "home": "office", "memory": 512, "needs": ["names"]},
          \{"name": "payroll", "home": "office", "memory": 512, "needs": ["login"]}]}
        """,
    )

    expect run_command("plan site --dead gate") == CommandResult {
      exit_code: 1,
      stdout: """
        1. Start temporary names on office (256 MB)
        2. Start store on depot (2048 MB)

        Lost with gate:
          names runs on office in emergency mode.
          login is down, as it has no emergency mode.

        Blocked:
          wiki waits for names to be ready.
          payroll waits for login to be ready.

        The plan brings 1 of 5 services home.

        """,
    }
  })
}

test "software on a dead host's disk is out of reach" with scenarios {
  with_tool(() => {
    write_file(
      "site",
      """
        \{"hosts": [
          \{"name": "depot", "memory": 2048, "disk": ["store"]},
          \{"name": "gate", "memory": 1024, "disk": []},
          \{"name": "spare", "memory": 4096, "disk": ["names"]}],
         "services": [
          \{"name": "names", "home": "gate", "memory": 1024,
           "emergency": \{"memory": 256, "serves": ["store"]}},
          \{"name": "store", "home": "depot", "memory": 2048,
           "needs": ["names"], "supplies": ["names"]}]}
        """,
    )

    expect run_command("plan site --dead spare") == CommandResult {
      exit_code: 1,
      stdout: """
        Blocked loop: names -> store -> names
          names waits for its software from store.
            No host has its software, or can fetch it, for a temporary copy.
          store waits for names to be ready.
            It has no emergency mode.

        The plan brings 0 of 2 services home.

        """,
    }
  })
}

test "a lost service's copy starts at once, and no message goes to its home" with scenarios {
  with_tool(() => {
    write_file(
      "site",
      """
        \{"hosts": [
          \{"name": "gate", "memory": 1024, "disk": ["names"]},
          \{"name": "office", "memory": 512, "disk": ["names"]},
          \{"name": "floor", "memory": 2048, "disk": ["orders"]}],
         "services": [
          \{"name": "names", "home": "gate", "memory": 1024, "emergency": \{"memory": 256}},
          \{"name": "orders", "home": "floor", "memory": 2048, "needs": ["names"]}]}
        """,
    )

    expect run_command("run site --dead gate {calm}") == CommandResult {
      exit_code: 1,
      stdout: """
        0s  office                wakes
        0s  floor                 wakes
        0s  office    256/512 MB  starts temporary names
        3s  office                temporary names is ready
        4s  floor   2048/2048 MB  starts orders, using temporary names on office
        7s  floor                 orders is ready

        Lost with gate:
          names runs on office in emergency mode.

        Messages: 16 sent, 0 lost, 0 duplicated.
        Settled after 7s, with 1 of 2 services home.
        Still in emergency mode: temporary names on office.

        """,
    }
  })
}

test "a drill says what's lost, and no handover waits for a dead host" with scenarios {
  with_tool(() => {
    write_file(
      "site",
      """
        \{"hosts": [
          \{"name": "depot", "memory": 2048, "disk": ["store"]},
          \{"name": "gate", "memory": 1024, "disk": []},
          \{"name": "office", "memory": 256, "disk": ["names"]},
          \{"name": "floor", "memory": 2048, "disk": ["orders"]}],
         "services": [
          \{"name": "names", "home": "gate", "memory": 1024, "emergency": \{"memory": 256}},
          \{"name": "store", "home": "depot", "memory": 2048,
           "needs": ["names"], "supplies": ["names"]},
          \{"name": "orders", "home": "floor", "memory": 2048, "needs": ["names"]}]}
        """,
    )

    expect run_command("drill site --dead floor --runs 2 {calm}") == CommandResult {
      exit_code: 1,
      stdout: """
        Lost with floor:
          orders is down, as it has no emergency mode.

        2 runs: 0 recovered, 2 blocked, 0 timed out. No rule was broken.
        Settled after 17s at best, 17s at the median and 17s at worst (seed 2).

        """,
    }
  })
}

test "a dead host has to exist, and can't wake or crash" with scenarios {
  with_tool(() => {
    write_file("site", spare_json)
    for command in ["plan", "run", "drill", "risks"] {
      expect run_command("{command} site --dead spare --dead attic")
        == CommandResult { exit_code: 2, stderr: "coldstart: no host is named attic\n" }
    }

    (command, fault) = (each("run", "drill"), each("--wake", "--crash"))
    expect run_command("{command} site --dead office {fault} office=30") == CommandResult {
      exit_code: 2,
      stderr: "coldstart: office is dead, so it can't wake or crash\n",
    }
  })
}

test "a site recovers in full without a host that's home to nothing" with scenarios {
  with_tool(() => {
    write_file("site", spare_json)
    drill = run_command("drill site --dead spare --runs 10 --crashes 5")
    expect drill.exit_code == 0 and drill.stdout.starts_with("10 runs: 10 recovered")
  })
}

test "every host may be dead" with scenarios {
  with_tool(() => {
    write_file("small", small_json)
    expect run_command("run small --dead gate --dead depot --crashes 3") == CommandResult {
      exit_code: 1,
      stdout: """
        Lost with depot:
          store is down, as it has no emergency mode.

        Lost with gate:
          names is down, as no living host can get its software.

        Messages: 0 sent, 0 lost, 0 duplicated.
        Settled after 0s, with 0 of 2 services home.

        """,
    }
  })
}

test "lost services get stand-ins where they can, and a reason where they can't" with scenarios {
  with_tool(() => {
    write_file(
      "site",
      """
        \{"hosts": [
          \{"name": "gate", "memory": 512, "disk": ["mail"]},
          \{"name": "floor", "memory": 4096, "disk": ["orders", "labels", "print", "badges"]},
          \{"name": "office", "memory": 1024, "disk": ["login", "orders", "labels", "print", "badges"]}],
         "services": [
          \{"name": "login", "home": "office", "memory": 512},
          \{"name": "labels", "home": "floor", "memory": 1024,
           "emergency": \{"memory": 256, "needs": ["orders"]}},
          \{"name": "orders", "home": "floor", "memory": 1024, "needs": ["login"],
           "emergency": \{"memory": 256}},
          \{"name": "print", "home": "floor", "memory": 1024, "emergency": \{"memory": 513}},
          \{"name": "badges", "home": "floor", "memory": 1024,
           "emergency": \{"memory": 0, "needs": ["login", "print", "mail"]}},
          \{"name": "mail", "home": "gate", "memory": 512, "emergency": \{"memory": 0}}]}
        """,
    )

    expect run_command("plan site --dead floor --dead gate --dead floor") == CommandResult {
      exit_code: 1,
      stdout: """
        1. Start login on office (512 MB)
        2. Start temporary orders on office (256 MB)
        3. Start temporary labels on office (256 MB)

        Lost with gate:
          mail is down, as no living host can get its software.

        Lost with floor:
          labels runs on office in emergency mode.
          orders runs on office in emergency mode.
          print is down, as no host that could run it can spare 513 MB.
          badges is down, as its emergency mode needs print.

        The plan brings 1 of 6 services home.

        """,
    }
  })
}

test "risks puts first the hosts that the most hangs on" with scenarios {
  with_tool(() => {
    write_file(
      "site",
      """
        \{"hosts": [
          \{"name": "depot", "memory": 4096, "disk": ["store"]},
          \{"name": "gate", "memory": 2048, "disk": ["login"]},
          \{"name": "office", "memory": 4096, "disk": ["names", "payroll"]},
          \{"name": "floor", "memory": 8192, "disk": ["database"]},
          \{"name": "spare", "memory": 512, "disk": ["names"]}],
         "services": [
          \{"name": "names", "home": "gate", "memory": 1024,
           "emergency": \{"memory": 256, "serves": ["store"]}},
          \{"name": "store", "home": "depot", "memory": 2048, "startup_seconds": 8,
           "needs": ["names"], "supplies": ["names", "orders"]},
          \{"name": "login", "home": "gate", "memory": 512, "needs": ["names", "database"],
           "emergency": \{"memory": 128, "needs": [], "serves": ["database"]}},
          \{"name": "database", "home": "floor", "memory": 4096, "startup_seconds": 10,
           "needs": ["names", "login"]},
          \{"name": "orders", "home": "floor", "memory": 2048, "needs": ["login", "database"]},
          \{"name": "payroll", "home": "office", "memory": 4000}]}
        """,
    )

    expect run_command("risks site") == CommandResult {
      exit_code: 1,
      stdout: """
        As it stands: 6 home, 0 lost, 0 blocked.
        Without depot: 1 home, 1 lost, 4 blocked.
        Without gate: 2 home, 2 lost, 2 blocked.
        Without floor: 3 home, 2 lost, 1 blocked.
        Without office: 5 home, 1 lost, 0 blocked.
        Without spare: 6 home, 0 lost, 0 blocked.

        """,
    }
  })
}

test "risks passes over dead hosts, and succeeds unless some line has a service blocked"
    with scenarios {
  with_tool(() => {
    write_file("site", spare_json)
    expect run_command("risks site --dead depot --dead office") == CommandResult {
      exit_code: 1,
      stdout: """
        As it stands: 0 home, 2 lost, 1 blocked.
        Without gate: 0 home, 3 lost, 0 blocked.
        Without spare: 0 home, 2 lost, 1 blocked.

        """,
    }

    expect run_command("risks site --dead gate --dead office") == CommandResult {
      exit_code: 1,
      stdout: """
        As it stands: 1 home, 2 lost, 0 blocked.
        Without depot: 0 home, 3 lost, 0 blocked.
        Without spare: 0 home, 2 lost, 1 blocked.

        """,
    }

    write_file("small", small_json)
    expect run_command("risks small --dead depot --dead gate")
      == CommandResult { stdout: "As it stands: 0 home, 2 lost, 0 blocked.\n" }
    expect run_command("risks small --dead gate") == CommandResult {
      stdout: "As it stands: 1 home, 1 lost, 0 blocked.\nWithout depot: 0 home, 2 lost, 0 blocked.\n",
    }

    expect run_command("risks small --dead depot") == CommandResult {
      exit_code: 1,
      stdout: "As it stands: 0 home, 1 lost, 1 blocked.\nWithout gate: 0 home, 2 lost, 0 blocked.\n",
    }
  })
}

// Temporary names borrows payroll's memory, and the lab's label printer might use it.
const lab_json = """
  \{"hosts": [
    \{"name": "depot", "memory": 4096, "disk": ["store"]},
    \{"name": "gate", "memory": 2048},
    \{"name": "office", "memory": 4096, "disk": ["names", "payroll"]},
    \{"name": "lab", "memory": 1024, "disk": ["labels"]}],
   "services": [
    \{"name": "names", "home": "gate", "memory": 1024, "emergency": \{"memory": 256}},
    \{"name": "store", "home": "depot", "memory": 2048, "needs": ["names"], "supplies": ["names"]},
    \{"name": "payroll", "home": "office", "memory": 4000},
    \{"name": "labels", "home": "lab", "memory": 512, "needs": ["names"]}]}
  """

test "a handover goes ahead without a host that hasn't woken" with scenarios {
  with_tool(() => {
    write_file("site", lab_json)
    expect run_command("run site {calm} --wake lab=600") == CommandResult {
      stdout: """
          0s  depot                 wakes
          0s  gate                  wakes
          0s  office                wakes
          1s  office   256/4096 MB  starts temporary names
          4s  office                temporary names is ready
          5s  depot   2048/4096 MB  starts store, using temporary names on office
          8s  depot                 store is ready
         11s  gate                  fetches names from store on depot
         11s  gate    1024/2048 MB  starts names
         14s  gate                  names is ready
         15s  depot                 switches store to names on gate
         15s  office                begins the handover of temporary names
         17s  office     0/4096 MB  retires temporary names
         18s  office  4000/4096 MB  starts payroll
         21s  office                payroll is ready
        600s  lab                   wakes
        602s  lab      512/1024 MB  starts labels, using names on gate
        605s  lab                   labels is ready

        Messages: 4864 sent, 0 lost, 0 duplicated.
        Settled after 605s, with 4 of 4 services home.

        """,
    }
  })
}

test "a handover still can't begin until the replacement's host is awake" with scenarios {
  with_tool(() => {
    write_file("site", lab_json)
    expect run_command("run site {calm} --wake gate=50 --wake lab=200") == CommandResult {
      stdout: """
          0s  depot                 wakes
          0s  office                wakes
          9s  office   256/4096 MB  starts temporary names
         12s  office                temporary names is ready
         13s  depot   2048/4096 MB  starts store, using temporary names on office
         16s  depot                 store is ready
         50s  gate                  wakes
         54s  gate                  fetches names from store on depot
         54s  gate    1024/2048 MB  starts names
         57s  gate                  names is ready
         58s  depot                 switches store to names on gate
         58s  office                begins the handover of temporary names
         60s  office     0/4096 MB  retires temporary names
         61s  office  4000/4096 MB  starts payroll
         64s  office                payroll is ready
        200s  lab                   wakes
        202s  lab      512/1024 MB  starts labels, using names on gate
        205s  lab                   labels is ready

        Messages: 1514 sent, 0 lost, 0 duplicated.
        Settled after 205s, with 4 of 4 services home.

        """,
    }
  })
}

test "a drill's handovers go ahead without a late host too" with scenarios {
  with_tool(() => {
    write_file("site", lab_json.replace("4000", `4000, "startup_seconds": 120`))
    expect run_command("drill site {calm} --runs 2 --wake lab=600") == CommandResult {
      stdout: """
        2 runs: 2 recovered, 0 blocked, 0 timed out. No rule was broken.
        Settled after 605s at best, 605s at the median and 605s at worst (seed 2).

        """,
    }
  })
}

test "a late host starts on a temporary copy that stays for good" with scenarios {
  with_tool(() => {
    write_file(
      "site",
      lab_json.replace(`"supplies": ["names"]`, `"supplies": []`).replace("4000", "2048"),
    )
    expect run_command("run site {calm} --wake lab=60") == CommandResult {
      exit_code: 1,
      stdout: """
         0s  depot                 wakes
         0s  gate                  wakes
         0s  office                wakes
         0s  office  2048/4096 MB  starts payroll
         1s  office  2304/4096 MB  starts temporary names
         3s  office                payroll is ready
         4s  office                temporary names is ready
         5s  depot   2048/4096 MB  starts store, using temporary names on office
         8s  depot                 store is ready
        60s  lab                   wakes
        62s  lab      512/1024 MB  starts labels, using temporary names on office
        65s  lab                   labels is ready

        Blocked:
          names waits for its software, which isn't on gate or in any store.

        Messages: 336 sent, 0 lost, 0 duplicated.
        Settled after 65s, with 3 of 4 services home.
        Still in emergency mode: temporary names on office.

        """,
    }
  })
}

test "a handover waits for a late host that has woken, and not for one that hasn't" with scenarios {
  with_tool(() => {
    write_file(
      "site",
      """
        \{"hosts": [
          \{"name": "depot", "memory": 4096, "disk": ["store"]},
          \{"name": "gate", "memory": 2048},
          \{"name": "office", "memory": 4096, "disk": ["names", "payroll"]},
          \{"name": "lab", "memory": 1024, "disk": ["labels"]},
          \{"name": "dock", "memory": 1024, "disk": ["scales"]}],
         "services": [
          \{"name": "names", "home": "gate", "memory": 1024, "emergency": \{"memory": 256}},
          \{"name": "store", "home": "depot", "memory": 2048,
           "needs": ["names"], "supplies": ["names"]},
          \{"name": "payroll", "home": "office", "memory": 4000},
          \{"name": "labels", "home": "lab", "memory": 512, "needs": ["names"]},
          \{"name": "scales", "home": "dock", "memory": 256, "needs": ["names"]}]}
        """,
    )

    expect run_command("run site {calm} --wake lab=5 --wake dock=90") == CommandResult {
      stdout: """
         0s  depot                 wakes
         0s  gate                  wakes
         0s  office                wakes
         1s  office   256/4096 MB  starts temporary names
         4s  office                temporary names is ready
         5s  lab                   wakes
         5s  depot   2048/4096 MB  starts store, using temporary names on office
         7s  lab      512/1024 MB  starts labels, using temporary names on office
         8s  depot                 store is ready
        10s  lab                   labels is ready
        11s  gate                  fetches names from store on depot
        11s  gate    1024/2048 MB  starts names
        14s  gate                  names is ready
        15s  depot                 switches store to names on gate
        15s  office                begins the handover of temporary names
        15s  lab                   switches labels to names on gate
        17s  office     0/4096 MB  retires temporary names
        18s  office  4000/4096 MB  starts payroll
        21s  office                payroll is ready
        90s  dock                  wakes
        92s  dock     256/1024 MB  starts scales, using names on gate
        95s  dock                  scales is ready

        Messages: 1158 sent, 0 lost, 0 duplicated.
        Settled after 95s, with 5 of 5 services home.

        """,
    }
  })
}

test "several handovers go ahead without the same late host" with scenarios {
  with_tool(() => {
    write_file(
      "site",
      """
        \{"hosts": [
          \{"name": "depot", "memory": 4096, "disk": ["store"]},
          \{"name": "gate", "memory": 2048, "disk": ["login"]},
          \{"name": "office", "memory": 4096, "disk": ["names", "payroll"]},
          \{"name": "floor", "memory": 8192, "disk": ["database", "orders"]},
          \{"name": "lab", "memory": 1024, "disk": ["labels"]}],
         "services": [
          \{"name": "names", "home": "gate", "memory": 1024, "emergency": \{"memory": 256}},
          \{"name": "store", "home": "depot", "memory": 2048, "startup_seconds": 8,
           "needs": ["names"], "supplies": ["names", "orders"]},
          \{"name": "login", "home": "gate", "memory": 512, "needs": ["names", "database"],
           "emergency": \{"memory": 128, "needs": []}},
          \{"name": "database", "home": "floor", "memory": 4096, "startup_seconds": 10,
           "needs": ["names", "login"]},
          \{"name": "orders", "home": "floor", "memory": 2048, "needs": ["login", "database"]},
          \{"name": "payroll", "home": "office", "memory": 4000},
          \{"name": "labels", "home": "lab", "memory": 512, "needs": ["names", "login"]}]}
        """,
    )

    expect run_command("run site {calm} --wake lab=300") == CommandResult {
      stdout: """
          0s  depot                 wakes
          0s  gate                  wakes
          0s  office                wakes
          0s  floor                 wakes
          1s  gate     128/2048 MB  starts temporary login
          1s  office   256/4096 MB  starts temporary names
          4s  gate                  temporary login is ready
          4s  office                temporary names is ready
          5s  depot   2048/4096 MB  starts store, using temporary names on office
          5s  floor   4096/8192 MB  starts database, using temporary names on office, temporary login on gate
         13s  depot                 store is ready
         15s  floor                 database is ready
         16s  gate                  fetches names from store on depot
         16s  gate     640/2048 MB  starts login, using temporary names on office, database on floor
         16s  gate    1664/2048 MB  starts names
         16s  floor   6144/8192 MB  starts orders, using temporary login on gate, database on floor
         19s  gate                  login is ready
         19s  gate                  names is ready
         19s  floor                 orders is ready
         20s  depot                 switches store to names on gate
         20s  gate                  begins the handover of temporary login
         20s  gate                  switches login to names on gate
         20s  office                begins the handover of temporary names
         20s  floor                 switches database to names on gate
         20s  floor                 switches database to login on gate
         20s  floor                 switches orders to login on gate
         22s  gate    1536/2048 MB  retires temporary login
         22s  office     0/4096 MB  retires temporary names
         23s  office  4000/4096 MB  starts payroll
         26s  office                payroll is ready
        300s  lab                   wakes
        302s  lab      512/1024 MB  starts labels, using names on gate, login on gate
        305s  lab                   labels is ready

        Messages: 4300 sent, 0 lost, 0 duplicated.
        Settled after 305s, with 7 of 7 services home.

        """,
    }
  })
}

test "a late host gets its own services and a dead host's stand-in" with scenarios {
  with_tool(() => {
    write_file(
      "site",
      """
        \{"hosts": [
          \{"name": "depot", "memory": 4096, "disk": ["store"]},
          \{"name": "gate", "memory": 2048},
          \{"name": "office", "memory": 4096, "disk": ["names", "payroll"]},
          \{"name": "lab", "memory": 1024, "disk": ["labels", "scales"]},
          \{"name": "dock", "memory": 1024, "disk": ["scales"]}],
         "services": [
          \{"name": "names", "home": "gate", "memory": 1024, "emergency": \{"memory": 256}},
          \{"name": "store", "home": "depot", "memory": 2048,
           "needs": ["names"], "supplies": ["names"]},
          \{"name": "payroll", "home": "office", "memory": 4000},
          \{"name": "labels", "home": "lab", "memory": 512, "needs": ["names"]},
          \{"name": "scales", "home": "dock", "memory": 256, "needs": ["names"],
           "emergency": \{"memory": 128}}]}
        """,
    )

    expect run_command("run site {calm} --dead dock --wake lab=120") == CommandResult {
      exit_code: 1,
      stdout: """
          0s  depot                 wakes
          0s  gate                  wakes
          0s  office                wakes
          1s  office   256/4096 MB  starts temporary names
          4s  office                temporary names is ready
          5s  depot   2048/4096 MB  starts store, using temporary names on office
          8s  depot                 store is ready
         11s  gate                  fetches names from store on depot
         11s  gate    1024/2048 MB  starts names
         14s  gate                  names is ready
         15s  depot                 switches store to names on gate
         15s  office                begins the handover of temporary names
         17s  office     0/4096 MB  retires temporary names
         18s  office  4000/4096 MB  starts payroll
         21s  office                payroll is ready
        120s  lab                   wakes
        122s  lab      512/1024 MB  starts labels, using names on gate
        122s  lab      640/1024 MB  starts temporary scales, using names on gate
        125s  lab                   labels is ready
        125s  lab                   temporary scales is ready

        Lost with dock:
          scales runs on lab in emergency mode.

        Messages: 1024 sent, 0 lost, 0 duplicated.
        Settled after 125s, with 4 of 5 services home.
        Still in emergency mode: temporary scales on lab.

        """,
    }
  })
}

// Names waits a minute for clock. Its temporary copy serves only the store, in payroll's memory.
const clock_json = """
  \{"hosts": [
    \{"name": "depot", "memory": 2048, "disk": ["store"]},
    \{"name": "gate", "memory": 2048, "disk": ["clock"]},
    \{"name": "office", "memory": 4096, "disk": ["names", "payroll"]}],
   "services": [
    \{"name": "names", "home": "gate", "memory": 1024, "needs": ["clock"],
     "emergency": \{"memory": 256, "needs": [], "serves": ["store"]}},
    \{"name": "clock", "home": "gate", "memory": 64, "startup_seconds": 60},
    \{"name": "store", "home": "depot", "memory": 2048, "needs": ["names"],
     "supplies": ["names"]},
    \{"name": "payroll", "home": "office", "memory": 4000}]}
  """

test "no service is stopped for a temporary copy that nothing waits for" with scenarios {
  with_tool(() => {
    write_file("site", clock_json)
    expect run_command("run site {calm} --downtime 1 --crash gate=100") == CommandResult {
      stdout: """
          0s  depot                 wakes
          0s  gate                  wakes
          0s  office                wakes
          0s  gate      64/2048 MB  starts clock
          1s  office   256/4096 MB  starts temporary names
          4s  office                temporary names is ready
          5s  depot   2048/2048 MB  starts store, using temporary names on office
          8s  depot                 store is ready
         11s  gate                  fetches names from store on depot
         60s  gate                  clock is ready
         61s  gate    1088/2048 MB  starts names, using clock on gate
         64s  gate                  names is ready
         65s  depot                 switches store to names on gate
         65s  office                begins the handover of temporary names
         67s  office     0/4096 MB  retires temporary names
         68s  office  4000/4096 MB  starts payroll
         71s  office                payroll is ready
        100s  gate       0/2048 MB  crashes
        101s  gate                  wakes
        101s  gate      64/2048 MB  starts clock
        161s  gate                  clock is ready
        162s  gate    1088/2048 MB  starts names, using clock on gate
        165s  gate                  names is ready

        Messages: 998 sent, 0 lost, 0 duplicated.
        Settled after 165s, with 4 of 4 services home.

        """,
    }
  })
}

test "the 15 seconds of patience begin when something starts to wait for the copy" with scenarios {
  with_tool(() => {
    write_file("site", clock_json)
    expect run_command("run site {calm} --downtime 1 --crash gate=100 --crash depot=120")
      == CommandResult {
        stdout: """
            0s  depot                 wakes
            0s  gate                  wakes
            0s  office                wakes
            0s  gate      64/2048 MB  starts clock
            1s  office   256/4096 MB  starts temporary names
            4s  office                temporary names is ready
            5s  depot   2048/2048 MB  starts store, using temporary names on office
            8s  depot                 store is ready
           11s  gate                  fetches names from store on depot
           60s  gate                  clock is ready
           61s  gate    1088/2048 MB  starts names, using clock on gate
           64s  gate                  names is ready
           65s  depot                 switches store to names on gate
           65s  office                begins the handover of temporary names
           67s  office     0/4096 MB  retires temporary names
           68s  office  4000/4096 MB  starts payroll
           71s  office                payroll is ready
          100s  gate       0/2048 MB  crashes
          101s  gate                  wakes
          101s  gate      64/2048 MB  starts clock
          120s  depot      0/2048 MB  crashes
          121s  depot                 wakes
          137s  office     0/4096 MB  stops payroll for now, to free memory
          138s  office   256/4096 MB  starts temporary names
          141s  office                temporary names is ready
          142s  depot   2048/2048 MB  starts store, using temporary names on office
          145s  depot                 store is ready
          161s  gate                  clock is ready
          162s  gate    1088/2048 MB  starts names, using clock on gate
          165s  gate                  names is ready
          166s  depot                 switches store to names on gate
          166s  office                begins the handover of temporary names
          168s  office     0/4096 MB  retires temporary names
          169s  office  4000/4096 MB  starts payroll
          172s  office                payroll is ready

          Messages: 1038 sent, 0 lost, 0 duplicated.
          Settled after 172s, with 4 of 4 services home.

          """,
      }
  })
}

test "a wait for software counts as a wait for the temporary store" with scenarios {
  with_tool(() => {
    write_file(
      "site",
      """
        \{"hosts": [
          \{"name": "depot", "memory": 1088, "disk": ["store"]},
          \{"name": "office", "memory": 4096, "disk": ["store", "payroll"]},
          \{"name": "lab", "memory": 512}],
         "services": [
          \{"name": "store", "home": "depot", "memory": 1024, "needs": ["clock"],
           "supplies": ["clock", "labels"], "emergency": \{"memory": 256, "needs": []}},
          \{"name": "clock", "home": "depot", "memory": 64, "startup_seconds": 60},
          \{"name": "payroll", "home": "office", "memory": 4000},
          \{"name": "labels", "home": "lab", "memory": 512}]}
        """,
    )

    expect run_command("run site {calm} --downtime 1 --crash depot=100 --wake lab=130")
      == CommandResult {
        stdout: """
            0s  depot                 wakes
            0s  office                wakes
            1s  office   256/4096 MB  starts temporary store
            4s  office                temporary store is ready
            7s  depot                 fetches clock from temporary store on office
            7s  depot     64/1088 MB  starts clock
           67s  depot                 clock is ready
           68s  depot   1088/1088 MB  starts store, using clock on depot
           71s  depot                 store is ready
           72s  office                begins the handover of temporary store
           74s  office     0/4096 MB  retires temporary store
           75s  office  4000/4096 MB  starts payroll
           78s  office                payroll is ready
          100s  depot      0/1088 MB  crashes
          101s  depot                 wakes
          101s  depot     64/1088 MB  starts clock
          130s  lab                   wakes
          146s  office     0/4096 MB  stops payroll for now, to free memory
          147s  office   256/4096 MB  starts temporary store
          150s  office                temporary store is ready
          153s  lab                   fetches labels from temporary store on office
          153s  lab       512/512 MB  starts labels
          156s  lab                   labels is ready
          161s  depot                 clock is ready
          162s  depot   1088/1088 MB  starts store, using clock on depot
          165s  depot                 store is ready
          166s  office                begins the handover of temporary store
          168s  office     0/4096 MB  retires temporary store
          169s  office  4000/4096 MB  starts payroll
          172s  office                payroll is ready

          Messages: 784 sent, 0 lost, 0 duplicated.
          Settled after 172s, with 4 of 4 services home.

          """,
      }
  })
}

test "a small service doesn't wait behind a large one, with the memory free" with scenarios {
  with_tool(() => {
    write_file(
      "site",
      """
        \{"hosts": [
          \{"name": "depot", "memory": 2048, "disk": ["store"]},
          \{"name": "gate", "memory": 2048},
          \{"name": "office", "memory": 4096, "disk": ["names", "payroll", "doors"]}],
         "services": [
          \{"name": "names", "home": "gate", "memory": 1024, "emergency": \{"memory": 256}},
          \{"name": "store", "home": "depot", "memory": 2048, "needs": ["names"],
           "supplies": ["names"]},
          \{"name": "payroll", "home": "office", "memory": 4000},
          \{"name": "doors", "home": "office", "memory": 16}]}
        """,
    )

    expect run_command("run site {calm} --wake gate=600") == CommandResult {
      stdout: """
          0s  depot                 wakes
          0s  office                wakes
          0s  office    16/4096 MB  starts doors
          3s  office                doors is ready
          9s  office   272/4096 MB  starts temporary names
         12s  office                temporary names is ready
         13s  depot   2048/2048 MB  starts store, using temporary names on office
         16s  depot                 store is ready
        600s  gate                  wakes
        604s  gate                  fetches names from store on depot
        604s  gate    1024/2048 MB  starts names
        607s  gate                  names is ready
        608s  depot                 switches store to names on gate
        608s  office                begins the handover of temporary names
        610s  office    16/4096 MB  retires temporary names
        611s  office  4016/4096 MB  starts payroll
        614s  office                payroll is ready

        Messages: 2494 sent, 0 lost, 0 duplicated.
        Settled after 614s, with 4 of 4 services home.

        """,
    }
  })
}

test "nor is it stopped along with the large one" with scenarios {
  with_tool(() => {
    write_file(
      "site",
      """
        \{"hosts": [
          \{"name": "depot", "memory": 2048, "disk": ["store"]},
          \{"name": "gate", "memory": 2048, "disk": ["clock"]},
          \{"name": "office", "memory": 4096, "disk": ["names", "payroll", "doors"]}],
         "services": [
          \{"name": "names", "home": "gate", "memory": 1024, "needs": ["clock"],
           "emergency": \{"memory": 256, "needs": [], "serves": ["store"]}},
          \{"name": "clock", "home": "gate", "memory": 64, "startup_seconds": 60},
          \{"name": "store", "home": "depot", "memory": 2048, "needs": ["names"],
           "supplies": ["names"]},
          \{"name": "payroll", "home": "office", "memory": 4000},
          \{"name": "doors", "home": "office", "memory": 16}]}
        """,
    )

    expect run_command("run site {calm} --downtime 1 --crash gate=100 --crash depot=100")
      == CommandResult {
        stdout: """
            0s  depot                 wakes
            0s  gate                  wakes
            0s  office                wakes
            0s  gate      64/2048 MB  starts clock
            0s  office    16/4096 MB  starts doors
            1s  office   272/4096 MB  starts temporary names
            3s  office                doors is ready
            4s  office                temporary names is ready
            5s  depot   2048/2048 MB  starts store, using temporary names on office
            8s  depot                 store is ready
           11s  gate                  fetches names from store on depot
           60s  gate                  clock is ready
           61s  gate    1088/2048 MB  starts names, using clock on gate
           64s  gate                  names is ready
           65s  depot                 switches store to names on gate
           65s  office                begins the handover of temporary names
           67s  office    16/4096 MB  retires temporary names
           68s  office  4016/4096 MB  starts payroll
           71s  office                payroll is ready
          100s  depot      0/2048 MB  crashes
          100s  gate       0/2048 MB  crashes
          101s  depot                 wakes
          101s  gate                  wakes
          101s  gate      64/2048 MB  starts clock
          117s  office    16/4096 MB  stops payroll for now, to free memory
          118s  office   272/4096 MB  starts temporary names
          121s  office                temporary names is ready
          122s  depot   2048/2048 MB  starts store, using temporary names on office
          125s  depot                 store is ready
          161s  gate                  clock is ready
          162s  gate    1088/2048 MB  starts names, using clock on gate
          165s  gate                  names is ready
          166s  depot                 switches store to names on gate
          166s  office                begins the handover of temporary names
          168s  office    16/4096 MB  retires temporary names
          169s  office  4016/4096 MB  starts payroll
          172s  office                payroll is ready

          Messages: 1038 sent, 0 lost, 0 duplicated.
          Settled after 172s, with 5 of 5 services home.

          """,
      }
  })
}

test "it may wait behind one while its host lends memory to two copies" with scenarios {
  with_tool(() => {
    write_file(
      "site",
      """
        \{"hosts": [
          \{"name": "gate", "memory": 2048},
          \{"name": "depot", "memory": 1024, "disk": ["store"]},
          \{"name": "floor", "memory": 1024, "disk": ["database"]},
          \{"name": "office", "memory": 4096, "disk": ["names", "login", "payroll", "doors"]}],
         "services": [
          \{"name": "names", "home": "gate", "memory": 1024, "needs": ["store"],
           "emergency": \{"memory": 256, "needs": []}},
          \{"name": "store", "home": "depot", "memory": 1024, "needs": ["names"],
           "supplies": ["names"]},
          \{"name": "login", "home": "gate", "memory": 1024, "needs": ["database"],
           "emergency": \{"memory": 256, "needs": []}},
          \{"name": "database", "home": "floor", "memory": 1024, "needs": ["login", "payroll"],
           "supplies": ["login"]},
          \{"name": "payroll", "home": "office", "memory": 3800},
          \{"name": "doors", "home": "office", "memory": 100}]}
        """,
    )

    expect run_command("run site {calm}") == CommandResult {
      stdout: """
         0s  gate                  wakes
         0s  depot                 wakes
         0s  floor                 wakes
         0s  office                wakes
         1s  office   256/4096 MB  starts temporary names
         1s  office   512/4096 MB  starts temporary login
         4s  office                temporary names is ready
         4s  office                temporary login is ready
         5s  depot   1024/1024 MB  starts store, using temporary names on office
         8s  depot                 store is ready
        11s  gate                  fetches names from store on depot
        11s  gate    1024/2048 MB  starts names, using store on depot
        14s  gate                  names is ready
        15s  depot                 switches store to names on gate
        15s  office                begins the handover of temporary names
        17s  office   256/4096 MB  retires temporary names
        18s  office  4056/4096 MB  starts payroll
        21s  office                payroll is ready
        22s  floor   1024/1024 MB  starts database, using temporary login on office, payroll on office
        25s  floor                 database is ready
        28s  gate                  fetches login from database on floor
        28s  gate    2048/2048 MB  starts login, using database on floor
        31s  gate                  login is ready
        32s  floor                 switches database to login on gate
        32s  office                begins the handover of temporary login
        34s  office  3800/4096 MB  retires temporary login
        35s  office  3900/4096 MB  starts doors
        38s  office                doors is ready

        Messages: 398 sent, 0 lost, 0 duplicated.
        Settled after 38s, with 6 of 6 services home.

        """,
    }
  })
}

test "room is blamed where two temporary copies need the same memory" with scenarios {
  with_tool(() => {
    write_file(
      "site",
      """
        \{"hosts": [
          \{"name": "gate", "memory": 1024},
          \{"name": "floor", "memory": 1024, "disk": ["database"]},
          \{"name": "spare", "memory": 600, "disk": ["names", "login"]}],
         "services": [
          \{"name": "names", "home": "gate", "memory": 512, "needs": ["database"],
           "emergency": \{"memory": 600, "needs": []}},
          \{"name": "login", "home": "gate", "memory": 512, "needs": ["database"],
           "emergency": \{"memory": 600, "needs": []}},
          \{"name": "database", "home": "floor", "memory": 1024, "needs": ["names", "login"],
           "supplies": ["names", "login"]}]}
        """,
    )

    expect run_command("plan site") == CommandResult {
      exit_code: 1,
      stdout: """
        Blocked loop: names -> database -> names
          names waits for database to be ready, and for its software from database.
            No host that could run its temporary copy can spare 600 MB until the handover.
          database waits for names to be ready, and for login to be ready.
            It has no emergency mode.

        Also blocked:
          login waits for database to be ready, and for its software from database.

        The plan brings 0 of 3 services home.

        """,
    }
  })
}

test "room isn't blamed for the loops that wait for one that lacks it" with scenarios {
  with_tool(() => {
    write_file(
      "site",
      """
        \{"hosts": [
          \{"name": "core", "memory": 1024, "disk": ["store"]},
          \{"name": "spare", "memory": 512, "disk": ["names"]},
          \{"name": "plant1", "memory": 4096, "disk": ["login1", "db1"]},
          \{"name": "plant2", "memory": 4096, "disk": ["login2", "db2"]}],
         "services": [
          \{"name": "names", "home": "core", "memory": 512, "needs": ["store"],
           "emergency": \{"memory": 768, "needs": []}},
          \{"name": "store", "home": "core", "memory": 512, "needs": ["names"],
           "supplies": ["names"]},
          \{"name": "login1", "home": "plant1", "memory": 512, "needs": ["db1"],
           "emergency": \{"memory": 64, "needs": []}},
          \{"name": "db1", "home": "plant1", "memory": 512, "needs": ["login1", "names"]},
          \{"name": "login2", "home": "plant2", "memory": 512, "needs": ["db2"],
           "emergency": \{"memory": 64, "needs": []}},
          \{"name": "db2", "home": "plant2", "memory": 512, "needs": ["login2", "names"]}]}
        """,
    )

    expect run_command("plan site") == CommandResult {
      exit_code: 1,
      stdout: """
        Blocked loop: names -> store -> names
          names waits for store to be ready, and for its software from store.
            No host that could run its temporary copy can spare 768 MB until the handover.
          store waits for names to be ready.
            It has no emergency mode.

        Blocked loop: login1 -> db1 -> login1
          login1 waits for db1 to be ready.
            A temporary copy wouldn't be enough, as the loop has other waits too.
          db1 waits for login1 to be ready, and for names to be ready.
            It has no emergency mode.

        Blocked loop: login2 -> db2 -> login2
          login2 waits for db2 to be ready.
            A temporary copy wouldn't be enough, as the loop has other waits too.
          db2 waits for login2 to be ready, and for names to be ready.
            It has no emergency mode.

        The plan brings 0 of 6 services home.

        """,
    }
  })
}
