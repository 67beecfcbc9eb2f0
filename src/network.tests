import ./site { Instance, ServiceId }

// Sends 1,000 messages from host 0, and returns how many arrive in each of the next four seconds.
fn arrivals(conditions: Conditions, to: HostId = HostId(1)) -> List<Int> {
  var network = Network(conditions, random.new(1))
  store = Instance { service: ServiceId(0), host: HostId(0), kind: :permanent }
  for _ in 0..1000 {
    network.send(0, HostId(0), Envelope { to, message: :package(ServiceId(0), store) })
  }

  List.filled_by(4, at => network.take_arrivals(at + 1).size)
}

test "messages are lost, repeated and delayed as asked" {
  expect arrivals(Conditions {}) == [1000, 0, 0, 0]
  expect arrivals(Conditions { loss: 100 }) == [0, 0, 0, 0]
  expect arrivals(Conditions { duplicates: 100 }) == [2000, 0, 0, 0]
  expect 650 < arrivals(Conditions { loss: 30 })[0] < 750

  delayed = arrivals(Conditions { max_delay: 3 })
  expect delayed[..3].sum() == 1000 and delayed[..3].all(count => count > 250)
}

test "a host's messages to itself don't cross the network" {
  expect arrivals(Conditions { loss: 100, max_delay: 3 }, to: HostId(0)) == [1000, 0, 0, 0]
}
