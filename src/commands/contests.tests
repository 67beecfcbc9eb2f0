// Who gets home where a temporary copy stays for good, and leaves too little memory for all.
import server/scenarios { CommandResult, run_command, write_file }
import ../main { calm, with_tool }

// names can never get home, so its temporary copy stays on office, which has room for one more.
fn office_json(services: Str, names_needs: Str = "[]") -> Text {
  """
    \{"hosts": [
      \{"name": "gate", "memory": 1024, "disk": []},
      \{"name": "office", "memory": 2048, "disk": ["names", "wiki", "login"]},
      \{"name": "floor", "memory": 1024, "disk": ["orders", "payroll"]}],
     "services": [
      \{"name": "names", "home": "gate", "memory": 1024, "needs": {names_needs},
       "emergency": \{"memory": 256, "needs": []}},
      {services},
      \{"name": "orders", "home": "floor", "memory": 512, "needs": ["login"]},
      \{"name": "payroll", "home": "floor", "memory": 512, "needs": ["orders"]}]}
    """
}

const wiki_json = `{"name": "wiki", "home": "office", "memory": 1024, "needs": ["names"]}`
const login_json = `{"name": "login", "home": "office", "memory": 1024, "needs": ["names"]}`

const login_steps = """
  1. Start temporary names on office (256 MB)
  2. Start login on office (1024 MB)
  3. Start orders on floor (512 MB)
  4. Start payroll on floor (512 MB)

  """

test "the memory that's left goes to the service that brings the most home" with scenarios {
  with_tool(() => {
    write_file("site", office_json(each("{wiki_json}, {login_json}", "{login_json}, {wiki_json}")))
    explanation = """
      Blocked:
        names waits for its software, which isn't on gate or in any store.
        wiki waits for memory on office that's held by temporary names.

      """

    expect run_command("plan site") == CommandResult {
      exit_code: 1,
      stdout: "{login_steps}\n{explanation}\nThe plan brings 3 of 5 services home.\n",
    }

    expect run_command("run site {calm}") == CommandResult {
      exit_code: 1,
      stdout: """
         0s  gate                  wakes
         0s  office                wakes
         0s  floor                 wakes
         1s  office   256/2048 MB  starts temporary names
         4s  office                temporary names is ready
         5s  office  1280/2048 MB  starts login, using temporary names on office
         8s  office                login is ready
         9s  floor    512/1024 MB  starts orders, using login on office
        12s  floor                 orders is ready
        13s  floor   1024/1024 MB  starts payroll, using orders on floor
        16s  floor                 payroll is ready

        {explanation}
        Messages: 68 sent, 0 lost, 0 duplicated.
        Settled after 16s, with 3 of 5 services home.
        Still in emergency mode: temporary names on office.

        """,
    }

    expect run_command("drill site --runs 3 --crashes 3").stdout
      .starts_with("{explanation}\n3 runs: 0 recovered, 3 blocked, 0 timed out.")
  })
}

test "a service gets no memory for the sake of a handover that can't happen" with scenarios {
  with_tool(() => {
    write_file("site", office_json("{login_json}, {wiki_json}", names_needs: `["wiki"]`))
    expect run_command("plan site") == CommandResult {
      exit_code: 1,
      stdout: """
        {login_steps}
        Blocked loop: names -> wiki -> names
          names waits for wiki to be ready, and for its software, which isn't on gate or in any store.
            Its temporary copy runs, and can't hand over.
          wiki waits for memory on office that's held by temporary names.
            It has no emergency mode.

        The plan brings 3 of 5 services home.

        """,
    }
  })
}

test "two small services get the memory before one large one" with scenarios {
  with_tool(() => {
    write_file(
      "site",
      """
        \{"hosts": [
          \{"name": "gate", "memory": 1024, "disk": []},
          \{"name": "office", "memory": 2048, "disk": ["names", "wiki", "mail", "print"]}],
         "services": [
          \{"name": "names", "home": "gate", "memory": 1024,
           "emergency": \{"memory": 256, "needs": []}},
          \{"name": "wiki", "home": "office", "memory": 1600, "needs": ["names"]},
          \{"name": "mail", "home": "office", "memory": 224, "needs": ["names"]},
          \{"name": "print", "home": "office", "memory": 224, "needs": ["mail"]}]}
        """,
    )

    expect run_command("plan site") == CommandResult {
      exit_code: 1,
      stdout: """
        1. Start temporary names on office (256 MB)
        2. Start mail on office (224 MB)
        3. Start print on office (224 MB)

        Blocked:
          names waits for its software, which isn't on gate or in any store.
          wiki waits for memory on office that's held by temporary names.

        The plan brings 2 of 4 services home.

        """,
    }
  })
}

test "the choices of who gets the memory on two hosts are made together" with scenarios {
  with_tool(() => {
    write_file(
      "site",
      """
        \{"hosts": [
          \{"name": "gate", "memory": 2048, "disk": []},
          \{"name": "office", "memory": 2048, "disk": ["names", "wiki", "login"]},
          \{"name": "floor", "memory": 2048, "disk": ["clock", "print", "database"]},
          \{"name": "lab", "memory": 512, "disk": ["orders"]}],
         "services": [
          \{"name": "names", "home": "gate", "memory": 1024,
           "emergency": \{"memory": 256, "needs": []}},
          \{"name": "clock", "home": "gate", "memory": 1024, "needs": ["names"],
           "emergency": \{"memory": 128}},
          \{"name": "wiki", "home": "office", "memory": 1024, "needs": ["clock"]},
          \{"name": "print", "home": "floor", "memory": 1024, "needs": ["clock"]},
          \{"name": "login", "home": "office", "memory": 1024, "needs": ["clock"]},
          \{"name": "database", "home": "floor", "memory": 1024, "needs": ["login"]},
          \{"name": "orders", "home": "lab", "memory": 512, "needs": ["database"]}]}
        """,
    )

    expect run_command("plan site") == CommandResult {
      exit_code: 1,
      stdout: """
        1. Start temporary names on office (256 MB)
        2. Start temporary clock on floor (128 MB)
        3. Start login on office (1024 MB)
        4. Start database on floor (1024 MB)
        5. Start orders on lab (512 MB)

        Blocked:
          names waits for its software, which isn't on gate or in any store.
          clock waits for its software, which isn't on gate or in any store.
          wiki waits for memory on office that's held by temporary names.
          print waits for memory on floor that's held by temporary clock.

        The plan brings 3 of 7 services home.

        """,
    }
  })
}
