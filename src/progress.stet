// What has started at some point of a plan, and whom that lets start next.
import ./site { HostId, Instance, Kind, ServiceId, Site }
import ./survey { Survey }

// A service is at home once its permanent copy has started, whether or not it had a temporary one.
pub type Standing = down | in_emergency | at_home

// Whether `client` may rely on a `provider` of this standing, for a need or for its software.
pub fn Standing.is_up_for(self, site: Site, provider: ServiceId, client: ServiceId) -> Bool {
  match self {
    :down => false
    :in_emergency => site.mode(provider, :temporary).is_open_to(client)
    :at_home => true
  }
}

pub type Progress { pub readonly standings: SideTable<ServiceId, Standing> }

pub fn Progress.new(site: Site) -> Progress {
  Progress { standings: SideTable.filled(site.services, :down) }
}

pub fn Progress.after(site: Site, order: [Instance]) -> Progress {
  var progress = Progress(site)
  for instance in order { progress.start(instance.service, instance.kind) }
  progress
}

// A service's temporary copy never starts after its permanent one.
pub fn Progress.start(edit self, service: ServiceId, kind: Kind) {
  @standings[service] = match kind {
    :temporary => :in_emergency
    :permanent => :at_home
  }
}

pub fn Progress.of(self, service: ServiceId) -> Standing { @standings[service] }

pub fn Progress.is_up_for(self, site: Site, provider: ServiceId, client: ServiceId) -> Bool {
  @of(provider).is_up_for(site, provider, client)
}

// Whether this copy would have its needs and its software on one of `hosts`.
pub fn Progress.can_start(
  self,
  survey: Survey,
  service: ServiceId,
  kind: Kind,
  hosts: [HostId],
) -> Bool {
  survey.can_start(service, kind, hosts, provider => @is_up_for(survey.site, provider, service))
}
