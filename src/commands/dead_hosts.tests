// Recovery without the hosts that `--dead` names, and what `risks` says of each host.
import server/scenarios { CommandResult, run_command, write_file }
import ../main { calm, small_json, with_tool }
import ../samples { amended }

// Either spare or office can run temporary names.
const spare_json = """
  \{"hosts": [
    \{"name": "depot", "memory": 2048, "disk": ["store"]},
    \{"name": "gate", "memory": 1024, "disk": []},
    \{"name": "spare", "memory": 4096, "disk": ["names"]},
    \{"name": "office", "memory": 1024, "disk": ["names", "wiki"]}],
   "services": [
    \{"name": "names", "home": "gate", "memory": 1024,
     "emergency": \{"memory": 256, "serves": ["store"]}},
    \{"name": "store", "home": "depot", "memory": 2048,
     "needs": ["names"], "supplies": ["names"]},
    \{"name": "wiki", "home": "office", "memory": 512, "needs": ["names"]}]}
  """

test "a temporary copy goes to a host that's alive" with scenarios {
  with_tool(() => {
    write_file("site", spare_json)
    expect run_command("plan site --dead spare") == CommandResult {
      stdout: """
        1. Start temporary names on office (256 MB)
        2. Start store on depot (2048 MB)
        3. Fetch and start names on gate (1024 MB), then retire temporary names on office
        4. Start wiki on office (512 MB)

        The plan brings 3 of 3 services home.

        """,
    }
  })
}

test "a site recovers in full without a host that's home to nothing" with scenarios {
  with_tool(() => {
    write_file("site", spare_json)
    drill = run_command("drill site --dead spare --runs 10 --crashes 5")
    expect drill.exit_code == 0 and drill.stdout.starts_with("10 runs: 10 recovered")
  })
}

test "software on a dead host's disk is out of reach" with scenarios {
  with_tool(() => {
    write_file(
      "site",
      """
        \{"hosts": [
          \{"name": "depot", "memory": 2048, "disk": ["store"]},
          \{"name": "gate", "memory": 1024, "disk": []},
          \{"name": "spare", "memory": 4096, "disk": ["names"]}],
         "services": [
          \{"name": "names", "home": "gate", "memory": 1024,
           "emergency": \{"memory": 256, "serves": ["store"]}},
          \{"name": "store", "home": "depot", "memory": 2048,
           "needs": ["names"], "supplies": ["names"]}]}
        """,
    )

    expect run_command("plan site --dead spare") == CommandResult {
      exit_code: 1,
      stdout: """
        Blocked loop: names -> store -> names
          names waits for its software from store.
            No host has its software, or can fetch it, for a temporary copy.
          store waits for names to be ready.
            It has no emergency mode.

        The plan brings 0 of 2 services home.

        """,
    }
  })
}

test "a lost service's copy keeps its limits, and what's lost closes no loop" with scenarios {
  with_tool(() => {
    write_file(
      "site",
      """
        \{"hosts": [
          \{"name": "depot", "memory": 2048, "disk": ["store"]},
          \{"name": "gate", "memory": 2048, "disk": ["login"]},
          \{"name": "office", "memory": 2048, "disk": ["names", "wiki", "payroll"]}],
         "services": [
          \{"name": "names", "home": "gate", "memory": 1024,
           "emergency": \{"memory": 256, "serves": ["store"]}},
          \{"name": "store", "home": "depot", "memory": 2048,
           "needs": ["names"], "supplies": ["names"]},
          \{"name": "login", "home": "gate", "memory": 512, "needs": ["payroll"]},
          \{"name": "wiki", "home": "office", "memory": 512, "needs": ["names"]},
          \{"name": "payroll", "home": "office", "memory": 512, "needs": ["login"]}]}
        """,
    )

    expect run_command("plan site --dead gate") == CommandResult {
      exit_code: 1,
      stdout: """
        1. Start temporary names on office (256 MB)
        2. Start store on depot (2048 MB)

        Lost with gate:
          names runs on office in emergency mode.
          login is down, as it has no emergency mode.

        Blocked:
          wiki waits for names to be ready.
          payroll waits for login to be ready.

        The plan brings 1 of 5 services home.

        """,
    }
  })
}

test "a lost service's copy starts at once, and no message goes to its home" with scenarios {
  with_tool(() => {
    write_file(
      "site",
      """
        \{"hosts": [
          \{"name": "gate", "memory": 1024, "disk": ["names"]},
          \{"name": "office", "memory": 512, "disk": ["names"]},
          \{"name": "floor", "memory": 2048, "disk": ["orders"]}],
         "services": [
          \{"name": "names", "home": "gate", "memory": 1024, "emergency": \{"memory": 256}},
          \{"name": "orders", "home": "floor", "memory": 2048, "needs": ["names"]}]}
        """,
    )

    expect run_command("run site --dead gate {calm}") == CommandResult {
      exit_code: 1,
      stdout: """
        0s  office                wakes
        0s  floor                 wakes
        0s  office    256/512 MB  starts temporary names
        3s  office                temporary names is ready
        4s  floor   2048/2048 MB  starts orders, using temporary names on office
        7s  floor                 orders is ready

        Lost with gate:
          names runs on office in emergency mode.

        Messages: 16 sent, 0 lost, 0 duplicated.
        Settled after 7s, with 1 of 2 services home.
        Still in emergency mode: temporary names on office.

        """,
    }
  })
}

test "lost services get stand-ins where they can, and a reason where they can't" with scenarios {
  with_tool(() => {
    write_file(
      "site",
      """
        \{"hosts": [
          \{"name": "gate", "memory": 512, "disk": ["mail"]},
          \{"name": "floor", "memory": 4096, "disk": ["orders", "labels", "print", "badges"]},
          \{"name": "office", "memory": 1024, "disk": ["login", "orders", "labels", "print", "badges"]}],
         "services": [
          \{"name": "login", "home": "office", "memory": 512},
          \{"name": "labels", "home": "floor", "memory": 1024,
           "emergency": \{"memory": 256, "needs": ["orders"]}},
          \{"name": "orders", "home": "floor", "memory": 1024, "needs": ["login"],
           "emergency": \{"memory": 256}},
          \{"name": "print", "home": "floor", "memory": 1024, "emergency": \{"memory": 513}},
          \{"name": "badges", "home": "floor", "memory": 1024,
           "emergency": \{"memory": 0, "needs": ["login", "print", "mail"]}},
          \{"name": "mail", "home": "gate", "memory": 512, "emergency": \{"memory": 0}}]}
        """,
    )

    expect run_command("plan site --dead floor --dead gate --dead floor") == CommandResult {
      exit_code: 1,
      stdout: """
        1. Start login on office (512 MB)
        2. Start temporary orders on office (256 MB)
        3. Start temporary labels on office (256 MB)

        Lost with gate:
          mail is down, as no living host can get its software.

        Lost with floor:
          labels runs on office in emergency mode.
          orders runs on office in emergency mode.
          print is down, as no host that could run it can spare 513 MB.
          badges is down, as its emergency mode needs print.

        The plan brings 1 of 6 services home.

        """,
    }
  })
}

test "a drill says what's lost, and no handover waits for a dead host" with scenarios {
  with_tool(() => {
    write_file(
      "site",
      """
        \{"hosts": [
          \{"name": "depot", "memory": 2048, "disk": ["store"]},
          \{"name": "gate", "memory": 1024, "disk": []},
          \{"name": "office", "memory": 256, "disk": ["names"]},
          \{"name": "floor", "memory": 2048, "disk": ["orders"]}],
         "services": [
          \{"name": "names", "home": "gate", "memory": 1024, "emergency": \{"memory": 256}},
          \{"name": "store", "home": "depot", "memory": 2048,
           "needs": ["names"], "supplies": ["names"]},
          \{"name": "orders", "home": "floor", "memory": 2048, "needs": ["names"]}]}
        """,
    )

    expect run_command("drill site --dead floor --runs 2 {calm}") == CommandResult {
      exit_code: 1,
      stdout: """
        Lost with floor:
          orders is down, as it has no emergency mode.

        2 runs: 0 recovered, 2 blocked, 0 timed out. No rule was broken.
        Settled after 17s at best, 17s at the median and 17s at worst (seed 2).

        """,
    }
  })
}

test "every host may be dead" with scenarios {
  with_tool(() => {
    write_file("small", small_json)
    expect run_command("run small --dead gate --dead depot --crashes 3") == CommandResult {
      exit_code: 1,
      stdout: """
        Lost with depot:
          store is down, as it has no emergency mode.

        Lost with gate:
          names is down, as no living host can get its software.

        Messages: 0 sent, 0 lost, 0 duplicated.
        Settled after 0s, with 0 of 2 services home.

        """,
    }
  })
}

test "a dead host has to exist, and can't wake or crash" with scenarios {
  with_tool(() => {
    write_file("site", spare_json)
    for command in ["plan", "run", "drill", "risks"] {
      expect run_command("{command} site --dead spare --dead attic")
        == CommandResult { exit_code: 2, stderr: "coldstart: no host is named attic\n" }
    }

    (command, fault) = (each("run", "drill"), each("--wake", "--crash"))
    expect run_command("{command} site --dead office {fault} office=30") == CommandResult {
      exit_code: 2,
      stderr: "coldstart: office is dead, so it can't wake or crash\n",
    }
  })
}

test "risks puts first the hosts that the most hangs on" with scenarios {
  with_tool(() => {
    spare = `{"name": "spare", "memory": 512, "disk": ["names"]}`
    write_file("site", amended(samples.factory_json, hosts: [spare]))

    expect run_command("risks site") == CommandResult {
      exit_code: 1,
      stdout: """
        As it stands: 6 home, 0 lost, 0 blocked.
        Without depot: 1 home, 1 lost, 4 blocked.
        Without gate: 2 home, 2 lost, 2 blocked.
        Without floor: 3 home, 2 lost, 1 blocked.
        Without office: 5 home, 1 lost, 0 blocked.
        Without spare: 6 home, 0 lost, 0 blocked.

        """,
    }
  })
}

test "risks passes over dead hosts, and succeeds unless some line has a service blocked"
    with scenarios {
  with_tool(() => {
    write_file("site", spare_json)
    expect run_command("risks site --dead depot --dead office") == CommandResult {
      exit_code: 1,
      stdout: """
        As it stands: 0 home, 2 lost, 1 blocked.
        Without gate: 0 home, 3 lost, 0 blocked.
        Without spare: 0 home, 2 lost, 1 blocked.

        """,
    }

    expect run_command("risks site --dead gate --dead office") == CommandResult {
      exit_code: 1,
      stdout: """
        As it stands: 1 home, 2 lost, 0 blocked.
        Without depot: 0 home, 3 lost, 0 blocked.
        Without spare: 0 home, 2 lost, 1 blocked.

        """,
    }

    write_file("small", small_json)
    expect run_command("risks small --dead depot --dead gate")
      == CommandResult { stdout: "As it stands: 0 home, 2 lost, 0 blocked.\n" }
    expect run_command("risks small --dead gate") == CommandResult {
      stdout: "As it stands: 1 home, 1 lost, 0 blocked.\nWithout depot: 0 home, 2 lost, 0 blocked.\n",
    }

    expect run_command("risks small --dead depot") == CommandResult {
      exit_code: 1,
      stdout: "As it stands: 0 home, 1 lost, 1 blocked.\nWithout gate: 0 home, 2 lost, 0 blocked.\n",
    }
  })
}

test "risks succeeds though services are lost, if none is blocked" with scenarios {
  with_tool(() => {
    expect run_command("risks loop --dead gate") == CommandResult {
      stdout: """
        As it stands: 1 home, 1 lost, 0 blocked.
        Without depot: 0 home, 2 lost, 0 blocked.

        """,
    }
  })
}
