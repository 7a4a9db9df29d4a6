// Scenes for what the daily reports share. Each report has its own scenes beside its part.
import server/scenarios
import /src/scenes { area_summary, engineer, with_small_camp }

with scenarios

test "a report is about a day that has ended and had a network" {
  with_small_camp(() => {
    for path in ["/balance", "/districts", "/losses"] {
      expect engineer().get(path).text_at("date") == "2027-02-28"
      expect engineer().get("{path}?date=2027-03-01").status() == 400
      expect engineer().get("{path}?date=0000-01-01").status() == 400
      expect engineer().get("{path}?date=2027-01-31").status() == 404
    }
  })
}

test "a day with no readings is unknown" {
  with_small_camp(() => {
    expect area_summary("2027-02-28") == "station+east unknown 0"
    expect engineer().get("/balance").json_at("camp.is_complete") == "false"
    expect engineer().get("/losses").json_at("unjudged_zones") == `["station","east"]`
  })
}
