// What the tests in commands/ share. They run the real main on a simulated machine.
import server/scenarios { write_file }
import ./samples

const blocked_json: [u8] = embed "../sites/blocked.json"
const loop_json: [u8] = embed "../sites/loop.json"

pub fn with_tool(scene: fn()) {
  scenarios.run(main, autostart: false, () => {
    write_file("factory", samples.factory_json)
    write_file("blocked", blocked_json)
    write_file("loop", loop_json)
    scene()
  })
}

pub const calm = "--wake-within 0 --loss 0 --duplicates 0 --delay 1"

// The loop from SPEC.md, and nothing else.
pub const small_json = """
  \{"hosts": [
    \{"name": "depot", "memory": 8, "disk": ["store", "names"]},
    \{"name": "gate", "memory": 4}],
   "services": [
    \{"name": "store", "home": "depot", "memory": 6, "needs": ["names"], "supplies": ["names"]},
    \{"name": "names", "home": "gate", "memory": 4, "emergency": \{"memory": 2}}]}
  """
