// These tests run the real main on a simulated machine.
import server/scenarios { CommandResult, run_command, write_file }
import ./samples

const blocked_json: [u8] = embed "../sites/blocked.json"

fn with_tool(scene: fn()) {
  scenarios.run(main, autostart: false, () => {
    write_file("factory", samples.factory_json)
    write_file("blocked", blocked_json)
    scene()
  })
}

test "plan prints the recovery sequence" with scenarios {
  with_tool(() => {
    expect run_command("plan factory") == CommandResult {
      stdout: """
        1. Start temporary names on office (256 MB)
        2. Start store on depot (2048 MB)
        3. Start temporary login on gate (128 MB)
        4. Fetch and start names on gate (1024 MB), then retire temporary names on office
        5. Start database on floor (4096 MB)
        6. Start login on gate (512 MB), then retire temporary login on gate
        7. Fetch and start orders on floor (2048 MB)
        8. Start payroll on office (4000 MB)

        The plan brings 6 of 6 services home.

        """,
    }
  })
}

test "plan prints the loops that stay blocked" with scenarios {
  with_tool(() => {
    expect run_command("plan blocked") == CommandResult {
      exit_code: 1,
      stdout: """
        1. Start payroll on office (4000 MB)

        Blocked loop: names -> store -> names
          names waits for its software from store.
            No host has its software, or can fetch it, for a temporary copy.
          store waits for names to be ready.
            It has no emergency mode.

        Blocked loop: login -> database -> login
          login waits for names to be ready, and for database to be ready.
            A temporary copy wouldn't be enough, as the loop has other waits too.
          database waits for names to be ready, and for login to be ready.
            It has no emergency mode.

        Also blocked:
          orders waits for login to be ready, and for database to be ready, and for its software from store.

        The plan brings 1 of 6 services home.

        """,
    }
  })
}

test "a site that's missing or wrong is refused" with scenarios {
  with_tool(() => {
    expect run_command("plan x")
      == CommandResult { exit_code: 2, stderr: "coldstart: \"x\": no such file or folder\n" }

    write_file("x", `{"hosts":[],"services":[{"name":"a","home":"h","memory":1}]}`)
    expect run_command("plan x") == CommandResult {
      exit_code: 2,
      stderr: "coldstart: a mentions h, but no host has that name\n",
    }
  })
}
