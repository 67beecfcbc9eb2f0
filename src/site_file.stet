// Reads a site from JSON, and refuses one that contradicts itself.
import json { Json }
import ./site { Host, HostId, Mode, Service, ServiceId, Site }

pub data InvalidSite { message: Text }

type Name = Text where is_name(it), "must be one word, with no control characters"

data SiteEntry is Json { hosts: List<HostEntry>, services: List<ServiceEntry> }
data HostEntry is Json { name: Name, memory: u32, disk: List<Name> = [] }

data ServiceEntry is Json {
  name: Name,
  home: Name,
  memory: u32,
  startup_seconds: u32 = 3,
  needs: List<Name> = [],
  supplies: List<Name> = [],
  emergency: EmergencyEntry?,
}

// What's left out is the same as in normal mode.
data EmergencyEntry is Json { memory: u32?, needs: List<Name>?, serves: List<Name>? }

fn is_name(text: Str) -> Bool {
  not text.is_empty() and text.chars.all(c => not c.is_space() and not c.is_unsafe_to_print())
}

pub fn parse(bytes: [u8]) -> Site {
  entry = json.decode_strict<SiteEntry>(bytes) catch e { fail InvalidSite { message: "{e}" } }
  hosts = Directory.of("host", entry.hosts.map(host => host.name))
  services = Directory.of("service", entry.services.map(service => service.name))

  described = Site {
    hosts: entry.hosts.map(host => Host {
      name: host.name,
      memory: host.memory,
      disk: Set.of(services.service_ids(host.disk, host.name)),
    }),
    services: entry.services.map(service => resolve(service, hosts, services)),
  }

  check_homes(described)
  described
}

fn resolve(entry: ServiceEntry, hosts: Directory, services: Directory) -> Service {
  emergency = entry.emergency.map(mode => Mode {
    memory: mode.memory else entry.memory,
    needs: services.service_ids(mode.needs else entry.needs, entry.name),
    serves: mode.serves.map(names => services.service_ids(names, entry.name)),
  })

  Service {
    name: entry.name,
    home: HostId(hosts.position(entry.home, entry.name)),
    startup_seconds: entry.startup_seconds,
    supplies: services.service_ids(entry.supplies, entry.name),
    normal: Mode { memory: entry.memory, needs: services.service_ids(entry.needs, entry.name) },
    emergency,
  }
}

// A site whose services don't fit at home couldn't have been running before the blackout either.
fn check_homes(described: Site) {
  var totals = SideTable<HostId, Int>.filled(described.hosts, 0)
  for service in described.services { totals[service.home] += service.normal.memory }
  for id: HostId, host in described.hosts {
    if totals[id] > host.memory {
      fail InvalidSite {
        message: "{host.name} has {host.memory} MB, but its own services take {totals[id]} MB",
      }
    }
  }
}

// The names of the hosts or of the services, in the file's order.
type Directory { noun: Text, names: Set<Text> }

fn Directory.of(noun: Str, names: [Name]) -> Directory {
  var seen = Set<Text>()
  for name in names {
    if not seen.add(name) { fail InvalidSite { message: "two {noun}s are named {name}" } }
  }

  Directory { noun, names: seen }
}

fn Directory.position(self, name: Str, mentioned_by: Str) -> Int {
  @names.position(name) else fail InvalidSite {
    message: "{mentioned_by} mentions {name}, but no {@noun} has that name",
  }
}

// A name that's repeated counts once.
fn Directory.service_ids(self, names: [Name], mentioned_by: Str) -> List<ServiceId> {
  Set.of(names.map(name => ServiceId(@position(name, mentioned_by)))).keys()
}
