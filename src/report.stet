// Puts plans into words.
import ./blockage { Link, Wait }
import ./planner { Plan }
import ./site { Instance, ServiceId, Site }

pub fn describe_plan(site: Site, plan: Plan) -> Text {
  var lines = List<Text>(), temporaries = Map<ServiceId, Instance>()
  for at, instance in plan.order {
    memory = site.mode(instance.service, instance.kind).memory
    is_on_disk = site.hosts[instance.host].disk.has(instance.service)
    var line = "{at + 1}. {if is_on_disk { "Start" } else { "Fetch and start" }} "
    line.add("{site.label(instance)} ({memory} MB)")
    if instance.kind is :temporary {
      temporaries[instance.service] = instance
    } else if temporaries.get(instance.service) is some(replaced) {
      line.add(", then retire {site.label(replaced)}")
    }

    lines.push(line)
  }

  join_sections([lines] + verdict(site, plan, "The plan brings"))
}

// Says how many services come back, and explains any that don't.
fn verdict(site: Site, plan: Plan, subject: Str) -> List<List<Text>> {
  found = blockage.explain(site, plan.order)
  total = site.services.size
  summary = "{subject} {total - found.waits.size} of {total.with_noun("service", "services")} home."

  var sections = List<List<Text>>(), listed = Set<ServiceId>()
  for links in found.loops {
    names = links.map(link => site.services[link.service].name)
    var lines: List<Text> = ["Blocked loop: {names.join(" -> ")} -> {names[0]}"]
    for link in links {
      listed.add(link.service)
      lines.push(describe_waits(site, link.service, found.waits[link.service]))
      lines.push("    {describe_obstacle(site, link)}")
    }

    sections.push(lines)
  }

  others = found.waits.filter_map((service, waits) => {
    if listed.has(service) { none } else { describe_waits(site, service, waits) }
  })

  if not others.is_empty() {
    heading: Text = if found.loops.is_empty() { "Blocked:" } else { "Also blocked:" }
    sections.push([heading] + others)
  }

  if plan.is_cut_short {
    sections.push(["The search for a plan was cut short. A higher --effort may find a better one."])
  }

  sections + [[summary]]
}

fn describe_waits(site: Site, service: ServiceId, waits: [Wait]) -> Text {
  home = site.hosts[site.services[service].home].name
  reasons = waits.map(wait => {
    names = wait.targets().map(target => site.services[target].name)
    match wait {
      :need(_) => "{names[0]} to be ready"
      :software([]) => "its software, which isn't on {home} or in any store"
      :software(_) => "its software from {names.join(" or ")}"
      :memory([]) => "memory on {home} that's set aside for temporary copies"
      :memory(_) => "memory on {home} that's held by temporary {names.join(" and ")}"
    }
  })

  "  {site.services[service].name} waits for {reasons.join(", and for ")}."
}

fn describe_obstacle(site: Site, link: Link) -> Text {
  match link.obstacle {
    :no_emergency_mode => "It has no emergency mode."
    :does_not_serve(client) => "Its emergency mode doesn't serve {site.services[client].name}."
    :already_running => "Its temporary copy runs, and can't hand over."
    :also_needs(need) => "Its emergency mode needs {site.services[need].name}."
    :no_software => "No host has its software, or can fetch it, for a temporary copy."
    :not_enough_alone => "A temporary copy wouldn't be enough, as the loop has other waits too."
    :no_room => {
      memory = site.mode(link.service, :temporary).memory
      "No host that could run its temporary copy can spare {memory} MB until the handover."
    }
  }
}

// Puts a blank line between sections, and leaves out the empty ones.
fn join_sections(sections: [List<Text>]) -> Text {
  sections.filter(lines => not lines.is_empty()).map(lines => lines.join("\n") + "\n").join("\n")
}
