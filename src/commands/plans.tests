// What `plan` prints: the order of recovery, and the loops that stay blocked.
import server/scenarios { CommandResult, run_command, write_file }
import ../main { with_tool }

test "plan prints the recovery sequence" with scenarios {
  with_tool(() => {
    expect run_command("plan factory") == CommandResult {
      stdout: """
        1. Start temporary names on office (256 MB)
        2. Start store on depot (2048 MB)
        3. Start temporary login on gate (128 MB)
        4. Fetch and start names on gate (1024 MB), then retire temporary names on office
        5. Start database on floor (4096 MB)
        6. Start login on gate (512 MB), then retire temporary login on gate
        7. Fetch and start orders on floor (2048 MB)
        8. Start payroll on office (4000 MB)

        The plan brings 6 of 6 services home.

        """,
    }
  })
}

test "plan prints the loops that stay blocked" with scenarios {
  with_tool(() => {
    expect run_command("plan blocked") == CommandResult {
      exit_code: 1,
      stdout: """
        1. Start payroll on office (4000 MB)

        Blocked loop: names -> store -> names
          names waits for its software from store.
            No host has its software, or can fetch it, for a temporary copy.
          store waits for names to be ready.
            It has no emergency mode.

        Blocked loop: login -> database -> login
          login waits for names to be ready, and for database to be ready.
            A temporary copy wouldn't be enough, as the loop has other waits too.
          database waits for names to be ready, and for login to be ready.
            It has no emergency mode.

        Also blocked:
          orders waits for login to be ready, and for database to be ready, and for its software from store.

        The plan brings 1 of 6 services home.

        """,
    }
  })
}

test "plan names the limit of an emergency mode that keeps a loop blocked" with scenarios {
  with_tool(() => {
    write_file(
      "site",
      """
        \{"hosts": [
          \{"name": "gate", "memory": 2048, "disk": ["names", "login"]},
          \{"name": "depot", "memory": 2048, "disk": ["store"]},
          \{"name": "floor", "memory": 4096, "disk": ["database"]}],
         "services": [
          \{"name": "names", "home": "gate", "memory": 512, "needs": ["store"],
           "emergency": \{"memory": 128, "needs": [], "serves": ["login"]}},
          \{"name": "store", "home": "depot", "memory": 2048, "needs": ["names"]},
          \{"name": "login", "home": "gate", "memory": 512, "needs": ["database"],
           "emergency": \{"memory": 128}},
          \{"name": "database", "home": "floor", "memory": 4096, "needs": ["login"]}]}
        """,
    )

    expect run_command("plan site") == CommandResult {
      exit_code: 1,
      stdout: """
        Blocked loop: names -> store -> names
          names waits for store to be ready.
            Its emergency mode doesn't serve store.
          store waits for names to be ready.
            It has no emergency mode.

        Blocked loop: login -> database -> login
          login waits for database to be ready.
            Its emergency mode needs database.
          database waits for login to be ready.
            It has no emergency mode.

        The plan brings 0 of 4 services home.

        """,
    }
  })
}

test "a service that waits for itself is shown once" with scenarios {
  with_tool(() => {
    write_file(
      "site",
      """
        \{"hosts": [\{"name": "depot", "memory": 4096, "disk": []}],
         "services": [\{"name": "store", "home": "depot", "memory": 2048, "supplies": ["store"]}]}
        """,
    )

    explanation = """
      Blocked loop: store -> store
        store waits for its software from store.
          It has no emergency mode.


      """

    expect run_command("plan site") == CommandResult {
      exit_code: 1,
      stdout: "{explanation}The plan brings 0 of 1 service home.\n",
    }

    expect run_command("run site --wake-within 0") == CommandResult {
      exit_code: 1,
      stdout: "0s  depot    wakes\n\n{explanation}Messages: 0 sent, 0 lost, 0 duplicated.\n"
        + "Settled after 0s, with 0 of 1 service home.\n",
    }

    expect run_command("drill site --runs 1").stdout.starts_with("{explanation}1 run: ")
  })
}

test "a service whose temporary copy holds its memory is shown once" with scenarios {
  with_tool(() => {
    write_file(
      "site",
      """
        \{"hosts": [
          \{"name": "gate", "memory": 1024, "disk": ["names"]},
          \{"name": "depot", "memory": 2048, "disk": ["store"]}],
         "services": [
          \{"name": "names", "home": "gate", "memory": 1024, "needs": ["store"],
           "emergency": \{"memory": 256, "needs": []}},
          \{"name": "store", "home": "depot", "memory": 2048, "needs": ["names"]}]}
        """,
    )

    expect run_command("plan site") == CommandResult {
      exit_code: 1,
      stdout: """
        1. Start temporary names on gate (256 MB)
        2. Start store on depot (2048 MB)

        Blocked loop: names -> names
          names waits for memory on gate that's held by temporary names.
            Its temporary copy runs, and can't hand over.

        The plan brings 1 of 2 services home.

        """,
    }
  })
}

test "a temporary copy that would help nothing isn't started" with scenarios {
  with_tool(() => {
    write_file(
      "site",
      """
        \{"hosts": [
          \{"name": "gate", "memory": 1536, "disk": ["names", "login"]},
          \{"name": "office", "memory": 1280, "disk": ["login"]}],
         "services": [
          \{"name": "names", "home": "gate", "memory": 1024, "needs": ["clock"],
           "emergency": \{"needs": ["login"]}},
          \{"name": "login", "home": "office", "memory": 1024, "needs": ["names"],
           "emergency": \{"needs": []}},
          \{"name": "clock", "home": "office", "memory": 256}]}
        """,
    )

    expect run_command("plan site") == CommandResult {
      exit_code: 1,
      stdout: """
        Blocked:
          names waits for clock to be ready.
          login waits for names to be ready.
          clock waits for its software, which isn't on office or in any store.

        The plan brings 0 of 3 services home.

        """,
    }

    expect not run_command("run site").stdout.contains("temporary")
  })
}
