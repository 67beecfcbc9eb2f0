// Which sites and options are accepted, and how the others are refused.
import server/scenarios { CommandResult, run_command, write_file }
import ../main { with_tool }

test "a site that's missing or wrong is refused" with scenarios {
  with_tool(() => {
    expect run_command("plan x")
      == CommandResult { exit_code: 2, stderr: "coldstart: \"x\": no such file or folder\n" }

    write_file("x", `{"hosts":[],"services":[{"name":"a","home":"h","memory":1}]}`)
    expect run_command("plan x") == CommandResult {
      exit_code: 2,
      stderr: "coldstart: a mentions h, but no host has that name\n",
    }
  })
}

test "a site is refused if a host's own services don't fit in its memory" with scenarios {
  with_tool(() => {
    write_file(
      "site",
      """
        \{"hosts": [
          \{"name": "gate", "memory": 1024, "disk": ["names", "login"]}],
         "services": [
          \{"name": "names", "home": "gate", "memory": 1024},
          \{"name": "login", "home": "gate", "memory": 1}]}
        """,
    )

    expect run_command("plan site") == CommandResult {
      exit_code: 2,
      stderr: "coldstart: gate has 1024 MB, but its own services take 1025 MB\n",
    }
  })
}

test "a fault that makes no sense is refused" with scenarios {
  with_tool(() => {
    expect run_command("run factory --crash attic=5")
      == CommandResult { exit_code: 2, stderr: "coldstart: no host is named attic\n" }
    option = each("--loss 101", "--delay 0", "--downtime 0", "--wake gate=-1")
    expect run_command("run factory {option}").exit_code == 2
  })
}

test "a fault can name a host that has = in its name" with scenarios {
  with_tool(() => {
    write_file("site", `{"hosts": [{"name": "rack=7", "memory": 1}], "services": []}`)
    expect run_command("run site --wake rack=7=3 --crash rack=7=5 --downtime 1").stdout
      .starts_with("3s  rack=7    wakes\n5s  rack=7    crashes\n6s  rack=7    wakes\n")
  })
}

test "a fault can name any host that a site can have" with scenarios {
  with_tool(() => {
    pieces: List<Text> = ["", "é", "7", "=", "-", ",", ":"]
    for first in pieces[1..] {
      for name in pieces.map(second => first + second) {
        write_file("site", `{"hosts": [{"name": "` + name + `", "memory": 1}], "services": []}`)
        expect run_command("run site --wake={name}=3").stdout.starts_with("3s  {name}    wakes\n")
      }
    }
  })
}

test "a waking time past the limit is refused with a message that gives the limit" with scenarios {
  with_tool(() => {
    expect run_command("run factory --wake gate=604801") == CommandResult {
      exit_code: 2,
      stderr: "coldstart: --wake takes HOST=SECOND, with a second from 0 to 604800 (see --help)\n",
    }
  })
}

test "every time and count of an incident is accepted up to its limit, and no further"
    with scenarios {
  with_tool(() => {
    (option, prefix, limit) = each(
      ("--wake", "gate=", 604_800),
      ("--crash", "gate=", 604_800),
      ("--wake-within", "", 604_800),
      ("--crash-within", "", 604_800),
      ("--downtime", "", 604_800),
      ("--crashes", "", 1_000_000),
    )

    command = each("run", "drill")
    for value in [limit + 1, 4_000_000_000, 1 << 40] {
      refused = run_command("{command} factory {option} {prefix}{value}")
      expect refused.exit_code == 2 and refused.stdout.is_empty()
      expect refused.stderr.starts_with("coldstart: {option} ") and refused.stderr.lines().size == 1
    }

    // The site is read only once the options are accepted. test/run.sh runs the limits in full.
    expect run_command("{command} x {option} {prefix}{limit}").stderr.contains("no such file")
  })
}

test "a drill whose last seed is too large for run is refused" with scenarios {
  with_tool(() => {
    expect run_command("drill factory --seed 72057594037927936 --runs 5") == CommandResult {
      exit_code: 2,
      stderr: "coldstart: --seed is too large for 5 runs, as no seed may be above 72057594037927936\n",
    }
  })
}

test "a drill runs just if run accepts its last seed, and names only seeds that repeat"
    with scenarios {
  with_tool(() => {
    (first, runs) = (72057594037927936 - each(0..4), each(1..5))
    drill = run_command("drill factory --seed {first} --runs {runs}")
    if run_command("run factory --seed {first + runs - 1}").exit_code == 2 {
      expect drill.exit_code == 2 and drill.stdout.is_empty()
      expect drill.stderr.contains("--seed") and drill.stderr.lines().size == 1
    } else {
      [.., slowest, "at", "worst", "(seed", seed] =
        drill.stdout.words().list() else panic("a summary")
      repeated = run_command("run factory --seed {seed.trim_suffix(").")}")
      expect repeated.stdout.ends_with("Settled after {slowest}, with 6 of 6 services home.\n")
    }
  })
}
