// When the report says that a blocked loop lacks only room for a temporary copy.
import server/scenarios { CommandResult, run_command, write_file }
import ../main { with_tool }

// names needs clock and gets its software from store, which both need names. Only kiosk has the
// software for a temporary names.
fn kiosk_json(kiosk_memory: Int, depot_disk: Str) -> Text {
  """
    \{"hosts": [
      \{"name": "kiosk", "memory": {kiosk_memory}, "disk": ["names"]},
      \{"name": "gate", "memory": 1024, "disk": []},
      \{"name": "depot", "memory": 2304, "disk": {depot_disk}}],
     "services": [
      \{"name": "names", "home": "gate", "memory": 1024, "needs": ["clock"],
       "emergency": \{"memory": 256, "needs": []}},
      \{"name": "clock", "home": "depot", "memory": 256, "needs": ["names"]},
      \{"name": "store", "home": "depot", "memory": 2048, "needs": ["names"], "supplies": ["names"]}]}
    """
}

test "a lack of room is named though a service outside the loop has to start too" with scenarios {
  with_tool(() => {
    write_file("site", kiosk_json(128, `["store", "clock"]`))
    explanation = """
      Blocked loop: names -> clock -> names
        names waits for clock to be ready, and for its software from store.
          No host that could run its temporary copy can spare 256 MB until the handover.
        clock waits for names to be ready.
          It has no emergency mode.

      Also blocked:
        store waits for names to be ready.


      """

    expect run_command("plan site") == CommandResult {
      exit_code: 1,
      stdout: "{explanation}The plan brings 0 of 3 services home.\n",
    }

    expect run_command("run site").stdout.contains(explanation)
    expect run_command("drill site --runs 1").stdout.starts_with(explanation)

    write_file("site", kiosk_json(256, `["store", "clock"]`))
    expect run_command("plan site") == CommandResult {
      stdout: """
        1. Start temporary names on kiosk (256 MB)
        2. Start clock on depot (256 MB)
        3. Start store on depot (2048 MB)
        4. Fetch and start names on gate (1024 MB), then retire temporary names on kiosk

        The plan brings 3 of 3 services home.

        """,
    }
  })
}

test "a temporary copy isn't enough if its service would stay down even so" with scenarios {
  with_tool(() => {
    write_file("site", kiosk_json(128, `["clock"]`))
    expect run_command("plan site") == CommandResult {
      exit_code: 1,
      stdout: """
        Blocked loop: names -> clock -> names
          names waits for clock to be ready, and for its software from store.
            A temporary copy wouldn't be enough, as the loop has other waits too.
          clock waits for names to be ready.
            It has no emergency mode.

        Also blocked:
          store waits for names to be ready, and for its software, which isn't on depot or in any store.

        The plan brings 0 of 3 services home.

        """,
    }
  })
}

test "room is blamed where two temporary copies need the same memory" with scenarios {
  with_tool(() => {
    write_file(
      "site",
      """
        \{"hosts": [
          \{"name": "gate", "memory": 1024},
          \{"name": "floor", "memory": 1024, "disk": ["database"]},
          \{"name": "spare", "memory": 600, "disk": ["names", "login"]}],
         "services": [
          \{"name": "names", "home": "gate", "memory": 512, "needs": ["database"],
           "emergency": \{"memory": 600, "needs": []}},
          \{"name": "login", "home": "gate", "memory": 512, "needs": ["database"],
           "emergency": \{"memory": 600, "needs": []}},
          \{"name": "database", "home": "floor", "memory": 1024, "needs": ["names", "login"],
           "supplies": ["names", "login"]}]}
        """,
    )

    expect run_command("plan site") == CommandResult {
      exit_code: 1,
      stdout: """
        Blocked loop: names -> database -> names
          names waits for database to be ready, and for its software from database.
            No host that could run its temporary copy can spare 600 MB until the handover.
          database waits for names to be ready, and for login to be ready.
            It has no emergency mode.

        Also blocked:
          login waits for database to be ready, and for its software from database.

        The plan brings 0 of 3 services home.

        """,
    }
  })
}

test "room isn't blamed for the loops that wait for one that lacks it" with scenarios {
  with_tool(() => {
    write_file(
      "site",
      """
        \{"hosts": [
          \{"name": "core", "memory": 1024, "disk": ["store"]},
          \{"name": "spare", "memory": 512, "disk": ["names"]},
          \{"name": "plant1", "memory": 4096, "disk": ["login1", "db1"]},
          \{"name": "plant2", "memory": 4096, "disk": ["login2", "db2"]}],
         "services": [
          \{"name": "names", "home": "core", "memory": 512, "needs": ["store"],
           "emergency": \{"memory": 768, "needs": []}},
          \{"name": "store", "home": "core", "memory": 512, "needs": ["names"],
           "supplies": ["names"]},
          \{"name": "login1", "home": "plant1", "memory": 512, "needs": ["db1"],
           "emergency": \{"memory": 64, "needs": []}},
          \{"name": "db1", "home": "plant1", "memory": 512, "needs": ["login1", "names"]},
          \{"name": "login2", "home": "plant2", "memory": 512, "needs": ["db2"],
           "emergency": \{"memory": 64, "needs": []}},
          \{"name": "db2", "home": "plant2", "memory": 512, "needs": ["login2", "names"]}]}
        """,
    )

    expect run_command("plan site") == CommandResult {
      exit_code: 1,
      stdout: """
        Blocked loop: names -> store -> names
          names waits for store to be ready, and for its software from store.
            No host that could run its temporary copy can spare 768 MB until the handover.
          store waits for names to be ready.
            It has no emergency mode.

        Blocked loop: login1 -> db1 -> login1
          login1 waits for db1 to be ready.
            A temporary copy wouldn't be enough, as the loop has other waits too.
          db1 waits for login1 to be ready, and for names to be ready.
            It has no emergency mode.

        Blocked loop: login2 -> db2 -> login2
          login2 waits for db2 to be ready.
            A temporary copy wouldn't be enough, as the loop has other waits too.
          db2 waits for login2 to be ready, and for names to be ready.
            It has no emergency mode.

        The plan brings 0 of 6 services home.

        """,
    }
  })
}

test "a question about room is left open if the effort runs out" with scenarios {
  with_tool(() => {
    write_file(
      "site",
      """
        \{"hosts": [
          \{"name": "core0-host", "memory": 1024, "disk": ["core0", "core0-db"]},
          \{"name": "core1-host", "memory": 1024, "disk": ["core1", "core1-db"]},
          \{"name": "core2-host", "memory": 1024, "disk": ["core2", "core2-db"]},
          \{"name": "plant0", "memory": 4096, "disk": ["login0", "login0-db"]},
          \{"name": "spare0", "memory": 768, "disk": ["core0", "core1", "core2"]},
          \{"name": "spare1", "memory": 768, "disk": ["core0", "core1", "core2"]}],
         "services": [
          \{"name": "core0", "home": "core0-host", "memory": 512, "needs": ["core0-db"],
           "emergency": \{"memory": 768, "needs": [], "serves": ["core0-db"]}},
          \{"name": "core0-db", "home": "core0-host", "memory": 512, "needs": ["core0"]},
          \{"name": "core1", "home": "core1-host", "memory": 512, "needs": ["core1-db"],
           "emergency": \{"memory": 768, "needs": [], "serves": ["core1-db"]}},
          \{"name": "core1-db", "home": "core1-host", "memory": 512, "needs": ["core1"]},
          \{"name": "core2", "home": "core2-host", "memory": 512, "needs": ["core2-db"],
           "emergency": \{"memory": 768, "needs": [], "serves": ["core2-db"]}},
          \{"name": "core2-db", "home": "core2-host", "memory": 512, "needs": ["core2"]},
          \{"name": "login0", "home": "plant0", "memory": 512, "needs": ["login0-db"],
           "emergency": \{"memory": 64, "needs": [], "serves": ["login0-db"]}},
          \{"name": "login0-db", "home": "plant0", "memory": 512,
           "needs": ["login0", "core0", "core1", "core2"]}]}
        """,
    )

    expect run_command("plan site --effort 0") == CommandResult {
      exit_code: 1,
      stdout: """
        1. Start temporary core0 on spare0 (768 MB)
        2. Start core0-db on core0-host (512 MB)
        3. Start temporary core1 on spare1 (768 MB)
        4. Start core1-db on core1-host (512 MB)
        5. Start core0 on core0-host (512 MB), then retire temporary core0 on spare0
        6. Start core1 on core1-host (512 MB), then retire temporary core1 on spare1

        Blocked loop: core2 -> core2-db -> core2
          core2 waits for core2-db to be ready.
            No host that could run its temporary copy can spare 768 MB until the handover.
          core2-db waits for core2 to be ready.
            It has no emergency mode.

        Blocked loop: login0 -> login0-db -> login0
          login0 waits for login0-db to be ready.
            The search was cut short before it could tell whether room for its temporary copy would help.
          login0-db waits for login0 to be ready, and for core2 to be ready.
            It has no emergency mode.

        The search for a plan was cut short. A higher --effort may find a better one.

        The plan brings 4 of 8 services home.

        """,
    }
  })
}
