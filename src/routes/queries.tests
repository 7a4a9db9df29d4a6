// What the routes that take a query do with a name that they don't take.
import server/scenarios { anonymous }
import /src/fixtures { line_camp }
import /src/scenes { engineer, key_holder, since_march }

with scenarios

test "a misspelled query is refused, with its name" {
  since_march(line_camp(), () => {
    for (path, field) in [
      ("/districts?truck_litres=1000", "truck_litres"),
      ("/balance?data=2026-03-01", "data"),
      ("/losses?day=", "day"),
      ("/period?from=2026-03-01&to=2026-03-01&percnt=20", "percnt"),
      ("/deliveries?date=2026-03-01&truck=blue", "truck"),
    ] {
      reply = engineer().get(path)
      expect reply.status() == 400 and reply.text_at("field") == field
    }

    expect engineer().get("/districts?date=2026-03-01&truck_liters=1000").status() == 200
  })
}

test "a caller who may not ask is refused for that, and not for a misspelled query" {
  since_march(line_camp(), () => {
    driver = key_holder(`{"name":"sami","role":"driver"}`)
    expect anonymous().get("/districts?truck_litres=1000").status() == 401
    expect driver.get("/districts?truck_litres=1000").status() == 403
  })
}
