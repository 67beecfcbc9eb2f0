// Puts plans and runs into words.
import unicode
import ./blockage { Fate, Link, Wait }
import ./history { Change, Event }
import ./planner { Plan }
import ./risks { Risks, Tally }
import ./simulation { Run, Seed, Verdict }
import ./site { HostId, Instance, ServiceId, Site }

pub fn describe_plan(site: Site, plan: Plan) -> Text {
  var lines = List<Text>(), temporaries = Map<ServiceId, Instance>()
  for at, instance in plan.order {
    memory = site.mode(instance.service, instance.kind).memory
    is_on_disk = site.hosts[instance.host].disk.has(instance.service)
      or temporaries.get(instance.service)?.host == instance.host
    var line = "{at + 1}. {if is_on_disk { "Start" } else { "Fetch and start" }} "
    line.add("{site.label(instance)} ({memory} MB)")
    if instance.kind is :temporary {
      temporaries[instance.service] = instance
    } else if temporaries.get(instance.service) is some(replaced) {
      line.add(", then retire {site.label(replaced)}")
    }

    lines.push(line)
  }

  summary = "The plan brings {services_home(site, plan.order)}."
  join_sections([lines] + describe_blockage(site, plan) + [[summary]])
}

pub fn describe_run(site: Site, plan: Plan, run: Run) -> Text {
  traffic = run.traffic
  var summary: List<Text> = [
    "Messages: {traffic.sent} sent, {traffic.lost} lost, {traffic.duplicated} duplicated.",
  ]

  home = services_home(site, run.serving.keys())
  if run.unsettled.is_empty() {
    summary.push("Settled after {run.seconds}s, with {home}.")
    staying = run.serving.keys().filter(instance => instance.kind is :temporary)
    if not staying.is_empty() {
      summary.push("Still in emergency mode: {labels(site, staying)}.")
    }
  } else {
    summary.push("Timed out after {run.seconds}s, with {home}.")
    summary.push("Not settled: {labels(site, run.unsettled)}.")
  }

  join_sections([timeline(site, run.events)] + describe_blockage(site, plan) + [summary])
}

pub data RunSummary { seed: Seed, seconds: Int, verdict: Verdict }

pub fn describe_drill(site: Site, plan: Plan, runs: [RunSummary]) -> Text {
  counts = Verdict.all.map(verdict => {
    "{runs.count(run => run.verdict == verdict).with_commas()} {verdict.name.replace("_", " ")}"
  })

  var lines: List<Text> = [
    "{runs.size.with_noun("run", "runs")}: {counts.join(", ")}. No rule was broken.",
  ]

  settled = runs.filter(run => run.verdict is not :timed_out).sorted_by(run => run.seconds)
  if settled.last() is some(slowest) {
    lines.push(
      "Settled after {settled[0].seconds}s at best, {settled[settled.size / 2].seconds}s at the "
        + "median and {slowest.seconds}s at worst (seed {slowest.seed})."
    )
  }

  if runs.first_where(run => run.verdict is :timed_out) is some(late) {
    lines.push("The first to time out had seed {late.seed}.")
  }

  join_sections(describe_blockage(site, plan) + [lines])
}

pub fn describe_risks(site: Site, found: Risks) -> Text {
  without =
    found.without.map(((host, left)) => { describe_tally("Without {site.hosts[host].name}", left) })

  join_sections([[describe_tally("As it stands", found.as_it_stands)] + without])
}

fn describe_tally(heading: Str, tally: Tally) -> Text {
  "{heading}: {tally.home.with_commas()} home, {tally.lost.with_commas()} lost, "
    + "{tally.blocked.with_commas()} blocked.{if tally.is_cut_short { " Cut short." } else { "" }}"
}

fn services_home(site: Site, copies: [Instance]) -> Text {
  count = copies.count(instance => instance.kind is :permanent)
  "{count.with_commas()} of {site.services.size.with_noun("service", "services")} home"
}

fn labels(site: Site, copies: [Instance]) -> Text {
  copies.map(instance => site.label(instance)).join(", ")
}

// A row for each event, with its host's memory in use afterward if the event changed that.
fn timeline(site: Site, events: [Event]) -> List<Text> {
  var used = SideTable<HostId, Int>.filled(site.hosts, 0)
  rows = events.map(event => {
    before = used[event.host]
    after = match event.change {
      :crashed => 0
      :started(instance, _) => before + site.mode(instance.service, instance.kind).memory
      :retired(instance) | :evicted(instance) =>
        before - site.mode(instance.service, instance.kind).memory
      else => before
    }

    used[event.host] = after
    host = site.hosts[event.host]
    memory = if after == before { "" } else { "{after}/{host.memory} MB" }
    row: List<Text> = ["{event.second}s", host.name, memory, describe_change(site, event.change)]
    row
  })

  unicode.format_table(rows, [:right, :left, :right]).lines().map(line => copy line)
}

fn describe_change(site: Site, change: Change) -> Text {
  match change {
    :woke => "wakes"
    :crashed => "crashes"
    :fetched(software, store) => "fetches {site.services[software].name} from {site.label(store)}"
    :started(instance, []) => "starts {site.title(instance)}"
    :started(instance, providers) =>
      "starts {site.title(instance)}, using {labels(site, providers)}"
    :became_ready(instance) => "{site.title(instance)} is ready"
    :switched(instance, provider) => "switches {site.title(instance)} to {site.label(provider)}"
    :began_handover(instance) => "begins the handover of {site.title(instance)}"
    :paused_handover(instance) => "reopens {site.title(instance)}, as its replacement isn't ready"
    :retired(instance) => "retires {site.title(instance)}"
    :evicted(instance) => "stops {site.title(instance)} for now, to free memory"
  }
}

// Explains any services that the plan leaves down.
fn describe_blockage(site: Site, plan: Plan) -> List<List<Text>> {
  found = blockage.explain(site, plan)
  var sections = describe_losses(site, found.fates), listed = Set<ServiceId>()
  for links in found.loops {
    names = links.map(link => site.services[link.service].name)
    var lines: List<Text> = ["Blocked loop: {names.join(" -> ")} -> {names[0]}"]
    for link in links {
      listed.add(link.service)
      lines.push(describe_waits(site, link.service, found.waits[link.service]))
      lines.push("    {describe_obstacle(site, link)}")
    }

    sections.push(lines)
  }

  others = found.waits.filter_map((service, waits) => {
    if listed.has(service) { none } else { describe_waits(site, service, waits) }
  })

  if not others.is_empty() {
    heading: Text = if found.loops.is_empty() { "Blocked:" } else { "Also blocked:" }
    sections.push([heading] + others)
  }

  if plan.is_cut_short {
    sections.push(["The search for a plan was cut short. A higher --effort may find a better one."])
  }

  sections
}

// A section for each dead host that has services.
fn describe_losses(site: Site, fates: Map<ServiceId, Fate>) -> List<List<Text>> {
  lost = fates.keys().group_by(service => site.services[service].home)
  site.host_ids().filter_map(host => {
    lines = (try lost.get(host)).map(service => describe_fate(site, service, fates[service]))
    heading: Text = "Lost with {site.hosts[host].name}:"
    [heading] + lines
  })
}

fn describe_fate(site: Site, service: ServiceId, fate: Fate) -> Text {
  state: Text = match fate {
    :runs_on(host) => "runs on {site.hosts[host].name} in emergency mode"
    :no_emergency_mode => "is down, as it has no emergency mode"
    :needs(need) => "is down, as its emergency mode needs {site.services[need].name}"
    :no_software => "is down, as no living host can get its software"
    :no_room => {
      memory = site.mode(service, :temporary).memory
      "is down, as no host that could run it can spare {memory} MB"
    }
  }

  "  {site.services[service].name} {state}."
}

fn describe_waits(site: Site, service: ServiceId, waits: [Wait]) -> Text {
  home = site.hosts[site.services[service].home].name
  reasons = waits.map(wait => {
    names = wait.targets().map(target => site.services[target].name)
    match wait {
      :need(_) => "{names[0]} to be ready"
      :software([]) => "its software, which isn't on {home} or in any store"
      :software(_) => "its software from {names.join(" or ")}"
      :memory(_) => "memory on {home} that's held by temporary {names.join(" and ")}"
    }
  })

  "  {site.services[service].name} waits for {reasons.join(", and for ")}."
}

fn describe_obstacle(site: Site, link: Link) -> Text {
  match link.obstacle {
    :no_emergency_mode => "It has no emergency mode."
    :does_not_serve(client) => "Its emergency mode doesn't serve {site.services[client].name}."
    :already_running => "Its temporary copy runs, and can't hand over."
    :also_needs(need) => "Its emergency mode needs {site.services[need].name}."
    :no_software => "No host has its software, or can fetch it, for a temporary copy."
    :not_enough_alone => "A temporary copy wouldn't be enough, as the loop has other waits too."
    :no_room => {
      memory = site.mode(link.service, :temporary).memory
      "No host that could run its temporary copy can spare {memory} MB until the handover."
    }
    :cut_short => "The search was cut short before it could tell whether room for its temporary copy would help."
  }
}

// Puts a blank line between sections, and leaves out the empty ones.
fn join_sections(sections: [List<Text>]) -> Text {
  sections.filter(lines => not lines.is_empty()).map(lines => lines.join("\n") + "\n").join("\n")
}
