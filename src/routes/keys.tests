import server/scenarios
import /src/fixtures { small_camp_json }
import /src/scenes { engineer, key_holder, with_small_camp }

with scenarios

test "a coordinator reads until the key is revoked, and changes nothing" {
  with_small_camp(() => {
    omar = key_holder(`{"name":"omar","role":"coordinator"}`)
    expect omar.get("/networks").status() == 200
    expect omar.put("/networks/2027-02-02", small_camp_json).status() == 403
    expect omar.post("/keys", `{"name":"friend","role":"driver"}`).status() == 403

    expect engineer().delete("/keys/omar").status() == 204
    expect omar.get("/networks").status() == 401
    expect engineer().delete("/keys/omar").status() == 404
  })
}

test "a key has a name of its own, and is shown only once" {
  with_small_camp(() => {
    _ = key_holder(`{"name":"sami","role":"driver"}`)
    expect engineer().post("/keys", `{"name":"sami","role":"coordinator"}`).status() == 409
    expect engineer().post("/keys", `{"name":"logger","role":"sensor"}`).status() == 400
    expect engineer().post("/keys", `{"name":"boss","role":"engineer"}`).status() == 400
    expect engineer().get("/keys").body == `{"keys":[{"name":"sami","role":"driver","sensors":[]}]}`
  })
}
