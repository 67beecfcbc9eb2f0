import cli
import io
import system
import ./planner
import ./report
import ./site { Site }
import ./site_file

// Brings a site's services back after a blackout, on simulated hosts.
data Options {
  effort: u32 = planner.default_effort,  // how many alternatives the planner may try
  command: Command,
}

type Command =
  | plan(site: cli.File)  // print the order of recovery, or the loop that blocks it

Options is cli.Cli { command as "COMMAND" }

table Exit  | code: u8 {
  recovered | 0
  blocked   | 1
  refused   | 2
}

data Answer { text: Text, exit: Exit }
data Refusal { message: Text }

fn read_site(path: Path) -> Site {
  bytes = io.read(path) catch e { fail Refusal { message: "{e}" } }
  site_file.parse(bytes) catch e { fail Refusal { message: e.message } }
}

fn answer(options: Options) -> Answer {
  match options.command {
    :plan(file) => {
      described = read_site(file.path())
      plan = planner.plan(described, options.effort)
      Answer {
        text: report.describe_plan(described, plan),
        exit: if plan.covers(described) { :recovered } else { :blocked },
      }
    }
  }
}

fn refuse(message: Str) -> u8 {
  io.report(Exit.refused.code, "coldstart: {system.unquoted_line(message)}")
}

fn main() -> u8 {
  options = cli.read<Options>("coldstart") catch e { return cli.report(e) }
  found = answer(options) catch e { return refuse(e.message) }
  io.with_stdout(add => add(found.text)) catch e { return refuse("the report was lost: {e}") }
  found.exit.code
}
