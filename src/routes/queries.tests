// What the routes that take a query do with a name that they don't take.
import server/scenarios { anonymous }
import /src/fixtures { line_camp, small_camp }
import /src/scenes { engineer, key_holder, since_march }

with scenarios

test "a misspelled query is refused, with its name" {
  since_march(line_camp(), () => {
    for (path, field) in [
      ("/districts?truck_litres=1000", "truck_litres"),
      ("/balance?data=2026-03-01", "data"),
      ("/losses?day=", "day"),
      ("/period?from=2026-03-01&to=2026-03-01&percnt=20", "percnt"),
      ("/deliveries?date=2026-03-01&truck=blue", "truck"),
    ] {
      reply = engineer().get(path)
      expect reply.status() == 400 and reply.text_at("field") == field
    }

    expect engineer().get("/districts?date=2026-03-01&truck_liters=1000").status() == 200
  })
}

test "a required name that's misspelled is reported as missing" {
  since_march(line_camp(), () => {
    reply = engineer().get("/period?form=2026-03-01&to=2026-03-01")
    expect reply.status() == 400 and reply.text_at("field") == "from"
  })
}

test "a route that takes no query ignores one" {
  since_march(line_camp(), () => { expect engineer().get("/faults?x=1").status() == 200 })
}

test "a caller who may not ask is refused for that, and not for a misspelled query" {
  since_march(line_camp(), () => {
    driver = key_holder(`{"name":"sami","role":"driver"}`)
    expect anonymous().get("/districts?truck_litres=1000").status() == 401
    expect driver.get("/districts?truck_litres=1000").status() == 403
  })
}

// Each route that takes a query, with every name that it takes.
const queries: List<(Text, Text)> = [
  ("/balance", "date=2026-03-01"),
  ("/districts", "date=2026-03-01&truck_liters=1000"),
  ("/losses", "date=2026-03-01&days=3"),
  ("/period", "from=2026-03-01&to=2026-03-01&percent=20"),
  ("/deliveries", "date=2026-03-01"),
  ("/meters/bore/readings", "date=2026-03-01"),
  ("/tanks/tower/readings", "date=2026-03-01"),
]

type ShortText = Text where it.size <= 20
type Place = Int where 0 <= it <= 3

test "each route takes just its own names, and reports the first other one" (
  drawn: ShortText,
  place: Place,
) {
  ending = each("", "=", "=1")
  since_march(small_camp(), () => {
    for (path, query) in queries {
      own = query.split('&').map(pair => Text(pair))
      expect engineer().get("{path}?{query}").status() == 200

      for name in [drawn[..], "Date", "date", "days", "from", "percent", "truck_liters"] {
        if own.any(pair => pair.cut('=').0 == name) or (name + ending).is_empty() { continue }

        var pairs = own + ["later=1"]
        pairs.insert(min(place, own.size), name.percent_encode() + ending)
        reply = engineer().get("{path}?{pairs.join("&")}")
        expect reply.status() == 400
        if not name.is_empty() { expect reply.text_at("field") == name }
      }
    }
  })
}

test "a name may be escaped, and an empty pair has none" {
  since_march(line_camp(), () => {
    expect engineer().get("/balance?&%64ate=2026-03-01&").text_at("date") == "2026-03-01"
    expect engineer().get("/balance?").text_at("date") == "2027-02-28"
  })
}
