// Sites that the tests share.
import ./site { ServiceId, Site }
import ./site_file

pub const factory_json: [u8] = embed "../sites/factory.json"

pub fn factory() -> Site { site_file.parse(factory_json) }

pub fn service_named(site: Site, name: Str) -> ServiceId {
  ServiceId(site.services.find_where(service => service.name == name) else panic("no such service"))
}

// The store's host is the only one that can run temporary names. Below 8 MB, it has to hold back
// wiki to do so. Below 6 MB, it can't run the store and temporary names together.
pub fn cramped(memory: Int) -> Site {
  site_file.parse("""
    \{"hosts": [
      \{"name": "depot", "memory": {memory}, "disk": ["wiki", "store", "names"]},
      \{"name": "gate", "memory": 4}],
     "services": [
      \{"name": "wiki", "home": "depot", "memory": 2},
      \{"name": "store", "home": "depot", "memory": 3, "needs": ["names"], "supplies": ["names"]},
      \{"name": "names", "home": "gate", "memory": 4, "emergency": \{"memory": 3}}]}
    """)
}
