// Scenes that cover every route.
import json
import server/access_test { Customer }
import server/request_search
import server/scenarios { TestClient, anonymous }
import server/two_worlds
import ./scenes { engineer, key_holder, post_days, with_new_camp, with_small_camp }

// Each route, with the role besides engineer that may call it.
const routes: List<(Text, Text, Text)> = [
  ("GET", "/balance", "coordinator"),
  ("GET", "/districts", "coordinator"),
  ("GET", "/losses", "coordinator"),
  ("GET", "/period?from=2027-02-01&to=2027-02-07", "coordinator"),
  ("GET", "/networks", "coordinator"),
  ("GET", "/networks/2027-02-01", "coordinator"),
  ("GET", "/meters/bore/readings", "coordinator"),
  ("GET", "/tanks/tower/readings", "coordinator"),
  ("GET", "/deliveries", "coordinator"),
  ("GET", "/faults", "coordinator"),
  ("POST", "/deliveries", "driver"),
  ("POST", "/meters/bore/readings", "sensor"),
  ("POST", "/tanks/tower/readings", "sensor"),
  ("PUT", "/networks/2027-02-01", ""),
  ("DELETE", "/networks/2027-02-01", ""),
  ("DELETE", "/meters/bore/readings/2027-02-20T00:00:00Z", ""),
  ("DELETE", "/tanks/tower/readings/2027-02-20T00:00:00Z", ""),
  ("DELETE", "/deliveries/t-1", ""),
  ("PUT", "/faults/bore/2027-02-01", ""),
  ("DELETE", "/faults/bore/2027-02-01", ""),
  ("GET", "/keys", ""),
  ("POST", "/keys", ""),
  ("DELETE", "/keys/omar", ""),
]

test "each key reaches only its own routes, and a stranger none" with scenarios {
  with_small_camp(() => {
    holders = [
      ("coordinator", key_holder(`{"name":"omar","role":"coordinator"}`)),
      ("driver", key_holder(`{"name":"sami","role":"driver"}`)),
      ("sensor", key_holder(`{"name":"logger","role":"sensor","sensors":["bore","tower"]}`)),
    ]

    for (method, path, allowed) in routes {
      expect anonymous().call(method, path, "").status() == 401
      for (role, holder) in holders {
        expect (holder.call(method, path, "").status() == 403) == (role != allowed)
      }
    }
  })
}

fn driver_and_logger() -> List<TestClient> {
  [
    key_holder(`{"name":"sami","role":"driver"}`),
    key_holder(`{"name":"logger","role":"sensor","sensors":["tower"]}`),
  ]
}

// This camp has one day to report on. A longer report may be paused for a time slice in just one of
// the worlds, and their clocks, and so their `date` headers, then differ by that millisecond.
test "only an engineer can tell who has a key" with scenarios {
  set_time_limit(5m)
  two_worlds.run(with_new_camp, worlds => {
    omar = key_holder(`{"name":"omar","role":"coordinator"}`)
    _ = worlds.secretly(
      owner: engineer(),
      outsiders: driver_and_logger() + [omar, anonymous()],
      () => {
        engineer().post("/keys", `{"name":"hidden","role":"sensor","sensors":["bore"]}`)
      },
    )
  })
}

test "a driver or another sensor can't tell what a meter read" with scenarios {
  set_time_limit(5m)
  two_worlds.run(with_small_camp, worlds => {
    outsiders = driver_and_logger() + [anonymous()]
    batch = `{"readings":[{"at":"2027-02-10T05:00:00Z","total_liters":7}]}`
    _ = worlds.secretly(
      owner: engineer(),
      outsiders,
      () => engineer().post("/meters/bore/readings", batch),
    )

    // A receipt or a conflict would say whether this guess is right.
    for outsider in outsiders { _ = outsider.post("/meters/bore/readings", batch) }
    worlds.also_get(["/meters/bore/readings?date=2027-02-10"])
  })
}

fn set_up_team(name: Str) -> Customer {
  post_days([[100_000, 60_000, 40_000, 40_000]])
  _ = engineer().put("/faults/trunk/2027-02-21", `{"last_day":"2027-02-22"}`)
  _ = engineer().post(
    "/deliveries",
    `
      {"ticket":"t-1","truck":"blue","from":"station","to":"east","liters":8000,
       "delivered_at":"2027-02-20T12:00:00+03:00"}
      `,
  )

  holders = ["coordinator", "driver"].map(role => {
    key_holder(json.object().put("name", "{name}-{role}").put("role", role).finish())
  })

  Customer { people: [engineer()] + holders }
}

test "no sequence of requests breaks a rule or panics" (seed: request_search.Seed) with scenarios {
  set_time_limit(5m)
  request_search.run(with_small_camp, seed, set_up_team)
}
