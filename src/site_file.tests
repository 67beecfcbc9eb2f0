const factory: [u8] = embed "../sites/factory.json"

test "names are resolved, and an emergency mode inherits what it leaves out" {
  described = parse(factory)
  ids = described.service_ids()
  (names, store, login, database) = (ids[0], ids[1], ids[2], ids[3])

  expect described.label(described.permanent(names)) == "names on gate"
  expect described.hosts[0].disk == Set.of([store])
  expect described.mode(login, :permanent) == Mode { memory: 512, needs: [names, database] }
  expect described.mode(login, :temporary) == Mode { memory: 128, needs: [], serves: [database] }
  expect described.mode(names, :temporary).is_open_to(store)
  expect not described.mode(names, :temporary).is_open_to(login)
  expect described.mode(names, :permanent).is_open_to(login)

  inheriting =
    parse(with_services(`{"name":"a","home":"h","memory":3,"needs":["a","a"],"emergency":{}}`))
  expect inheriting.services[0].emergency
    == Mode { memory: 3, needs: [inheriting.service_ids()[0]] }
}

test "an emergency mode that serves an empty list serves nothing" {
  described = parse(with_services(`{"name":"a","home":"h","memory":3,"emergency":{"serves":[]}}`))
  expect described.services[0].emergency == Mode { memory: 3, needs: [], serves: some([]) }
}

fn with_services(services: Str) -> Text {
  `{"hosts":[{"name":"h","memory":8}],"services":[` + services + "]}"
}

fn refusal(services: Str) -> Text {
  _ = parse(with_services(services)) catch e { return e.message }
  "accepted"
}

test refusal {
  `{"name":"a","home":"h","memory":8}`                                    => "accepted"
  `{"name":"a","home":"h","memory":9}`                                    => "h has 8 MB, but its own services take 9 MB"
  `{"name":"a","home":"x","memory":1}`                                    => "a mentions x, but no host has that name"
  `{"name":"a","home":"h","memory":1,"needs":["b"]}`                      => "a mentions b, but no service has that name"
  `{"name":"a","home":"h","memory":1},{"name":"a","home":"h","memory":1}` => "two services are named a"
}

test "a mistake in the JSON is refused with its place" {
  expect refusal(`{"name":"a","home":"h","memory":-1}`).contains("services[0].memory")
  expect refusal(`{"name":"a b","home":"h","memory":1}`).contains("must be one word")
  expect refusal(`{"name":"a","home":"h","memory":1,"need":[]}`).contains("need")
}
