import cli
import io
import system
import ./network { Conditions, Percent, PositiveSeconds }
import ./planner { Plan }
import ./power { CrashCount, Downtime, Incident, Second }
import ./report { RunSummary }
import ./risks
import ./simulation { Run, Seed, Trial, Verdict }
import ./site { HostId, Site }
import ./site_file

// Brings a site's services back after a blackout, on simulated hosts.
data Options {
  effort: u32 = planner.default_effort,  // how many alternatives the planner may try
  dead: List<Text>,                      // this host never wakes, and the others know it
  command: Command,
}

type Command =
  | plan(site: cli.File)  // print the order of recovery, or the loop that blocks it
  | run(site: cli.File, Faults)  // simulate one recovery, and print what each host does
  | drill(site: cli.File, Drill, Faults)  // simulate many, with one seed after another
  | risks(site: cli.File)  // plan without each host in turn, and count what gets home

type RunCount = u32 where it >= 1, "must be at least 1"

data Drill {
  runs: RunCount = 100,  // how many recoveries to simulate
}

// As in `gate=30`. A host's name may have an `=` in it, so the last one counts.
data HostTime { name: Text, second: Second }

HostTime is Shown {
  fn text(self) -> Text { "{@name}={@second}" }
}

HostTime is FromText {
  misfit = "takes HOST=SECOND, with a second from 0 to 604800"

  fn read(text: Str) -> HostTime? {
    (name, some(digits)) = text.cut_last('=') else return none
    HostTime { name, second: try Second.of(try digits.to_int()) }
  }
}

data Faults {
  seed: Seed = 1,              // the same seed repeats a run
  wake_within: Second = 20,    // each host wakes at a random second up to this one
  wake: List<HostTime>,        // wake this host at this second instead
  crashes: CrashCount = 0,     // how many times a random host crashes
  crash_within: Second = 90,   // each of those comes at a random second up to this one
  crash: List<HostTime>,       // also crash this host at this second
  downtime: Downtime = 10,     // the longest that a crashed host stays off
  loss: Percent = 10,          // the share of messages that are lost
  duplicates: Percent = 5,     // the share of the others that arrive twice
  delay: PositiveSeconds = 3,  // the longest that a message takes
  timeout: u32 = 3600,         // give up this long after the last host is back
}

Options is cli.Cli { dead as "--dead HOST", command as "COMMAND" }

Faults is cli.Cli {
  wake_within as "--wake-within SECONDS"
  wake as "--wake HOST=SECOND"
  crash_within as "--crash-within SECONDS"
  crash as "--crash HOST=SECOND"
  downtime as "--downtime SECONDS"
  loss as "--loss PERCENT"
  duplicates as "--duplicates PERCENT"
  delay as "--delay SECONDS"
  timeout as "--timeout SECONDS"
}

data Answer { text: Text, verdict: Verdict }
type Failure = refused(Text) | rule_broken(Text)

table exit_code(verdict: Verdict) -> u8 {
  :recovered => 0
  :blocked   => 1
  :timed_out => 3
}

const max_site_bytes = 67_108_864

fn read_site(path: Path, dead: [Text]) -> Site {
  bytes = io.read(path, max_site_bytes) catch e { fail Failure.refused("{e}") }
  described = site_file.parse(bytes) catch e { fail Failure.refused(e.message) }
  hosts = dead.map(name => find_host(described, name))
  described.with_dead(hosts)
}

fn find_host(described: Site, name: Str) -> HostId {
  described.host_named(name) else fail Failure.refused("no host is named {name}")
}

fn find_hosts(described: Site, times: [HostTime]) -> List<(HostId, Second)> {
  times.map(time => {
    host = find_host(described, time.name)
    if described.hosts[host].is_dead {
      fail Failure.refused("{time.name} is dead, so it can't wake or crash")
    }

    (host, time.second)
  })
}

fn Faults.trial(self, described: Site) -> Trial {
  Trial {
    incident: Incident {
      wake_within: @wake_within,
      wakes: Map.of_pairs(find_hosts(described, @wake)),
      random_crashes: @crashes,
      crash_within: @crash_within,
      crashes: find_hosts(described, @crash),
      max_downtime: @downtime,
    },
    conditions: Conditions { loss: @loss, duplicates: @duplicates, max_delay: @delay },
    timeout: @timeout,
  }
}

fn simulate_once(described: Site, plan: Plan, trial: Trial, seed: Seed) -> Run {
  simulation.run(described, plan.order, trial, seed) catch violation {
    fail Failure.rule_broken(
      "a bug broke a rule, with seed {seed} at {violation.event.second}s on "
        + "{described.hosts[violation.event.host].name}: {violation.breach.description}"
    )
  }
}

fn answer(options: Options) -> Answer {
  match options.command {
    :plan(file) => {
      described = read_site(file.path(), options.dead)
      plan = planner.plan(described, options.effort)
      Answer {
        text: report.describe_plan(described, plan),
        verdict: if plan.covers(described) { :recovered } else { :blocked },
      }
    }
    :run(file, faults) => {
      described = read_site(file.path(), options.dead)
      trial = faults.trial(described)
      plan = planner.plan(described, options.effort)
      run = simulate_once(described, plan, trial, faults.seed)
      Answer { text: report.describe_run(described, plan, run), verdict: run.verdict(described) }
    }
    :drill(file, drill, faults) => {
      if Seed.of(faults.seed + drill.runs - 1) is none {
        fail Failure.refused(
          "--seed is too large for {drill.runs} runs, as no seed may be above {1 << 56}"
        )
      }

      described = read_site(file.path(), options.dead)
      trial = faults.trial(described)
      plan = planner.plan(described, options.effort)
      results = List.filled_by(drill.runs, at => {
        seed = Int(faults.seed) + at
        run = simulate_once(described, plan, trial, seed)
        RunSummary { seed, seconds: run.seconds, verdict: run.verdict(described) }
      })

      worst = results.max_by(summary => exit_code(summary.verdict)) else panic("there's a run")
      Answer { text: report.describe_drill(described, plan, results), verdict: worst.verdict }
    }
    :risks(file) => {
      described = read_site(file.path(), options.dead)
      found = risks.assess(described, options.effort)
      Answer {
        text: report.describe_risks(described, found),
        verdict: if found.has_blocked() { :blocked } else { :recovered },
      }
    }
  }
}

fn complain(code: u8, message: Str) -> u8 {
  io.report(code, "coldstart: {system.unquoted_line(message)}")
}

fn main() -> u8 {
  options = cli.read<Options>("coldstart") catch e { return cli.report(e) }
  found = answer(options) catch failure {
    return match failure {
      :refused(message) => complain(2, message)
      :rule_broken(message) => complain(4, message)
    }
  }

  io.with_stdout(add => add(found.text)) catch e { return complain(2, "the report was lost: {e}") }
  exit_code(found.verdict)
}
