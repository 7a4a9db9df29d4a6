import tasks
import server/scenarios { start }
import /src/fixtures { small_camp_json }
import /src/scenes { engineer, key_holder, with_small_camp }

with scenarios

test "a coordinator reads until the key is revoked, and changes nothing" {
  with_small_camp(() => {
    omar = key_holder(`{"name":"omar","role":"coordinator"}`)
    expect omar.get("/networks").status() == 200
    expect omar.put("/networks/2027-02-02", small_camp_json).status() == 403
    expect omar.post("/keys", `{"name":"friend","role":"driver"}`).status() == 403

    expect engineer().delete("/keys/omar").status() == 204
    expect omar.get("/networks").status() == 401
    expect engineer().delete("/keys/omar").status() == 404
  })
}

test "a key outlasts the engineer who issued it" {
  with_small_camp(() => {
    omar = key_holder(`{"name":"omar","role":"coordinator"}`)
    start(["ENGINEER_TOKENS=hana:another-engineers-long-token"])
    expect omar.get("/networks").status() == 200
    expect engineer().get("/networks").status() == 401
  })
}

test "a key has a name of its own, and is shown only once" {
  with_small_camp(() => {
    _ = key_holder(`{"name":"sami","role":"driver"}`)
    expect engineer().post("/keys", `{"name":"sami","role":"coordinator"}`).status() == 409
    expect engineer().post("/keys", `{"name":"logger","role":"sensor"}`).status() == 400
    expect engineer().post("/keys", `{"name":"boss","role":"engineer"}`).status() == 400
    expect engineer().get("/keys").body == `{"keys":[{"name":"sami","role":"driver","sensors":[]}]}`
  })
}

test "a post that's under way as its key is revoked is saved before that, or not at all" {
  with_small_camp(() => {
    logger = key_holder(`{"name":"logger","role":"sensor","sensors":["bore"]}`)
    batch = `{"readings":[{"at":"2027-02-10T05:00:00Z","total_liters":7}]}`
    (once_revoked, status) = simulate(
      only: [],
      () => tasks.all(
        () => {
          expect engineer().delete("/keys/logger").status() == 204
          reading_count()
        },
        () => logger.post("/meters/bore/readings", batch).status(),
      ),
    )

    expect reading_count() == once_revoked
    expect status == if once_revoked == 1 { 200 } else { 401 }
  })
}

fn reading_count() -> Int {
  engineer().get("/meters/bore/readings?date=2027-02-10").int_at("readings.size")
}
