import server/scenarios
import /src/scenes { area_summary, engineer, post_days, with_small_camp }

with scenarios

const apart = "station balanced 0, east loss 20000"
const merged = "station+east loss 20000"

fn three_days() -> List<Text> { ["20", "21", "22"].map(day => area_summary("2027-02-{day}")) }

test "a meter that's reported faulty merges its zones on just those days" {
  with_small_camp(() => {
    post_days(List.filled(3, [100_000, 60_000, 40_000, 40_000]))
    expect engineer().put("/faults/trunk/2027-02-21", `{"note":"air in it"}`).status() == 204
    expect three_days() == [apart, merged, merged]
    expect engineer().get("/faults").text_at("faults.0.note") == "air in it"

    expect engineer().put("/faults/trunk/2027-02-21", `{"last_day":"2027-02-21"}`).status() == 204
    expect three_days() == [apart, merged, apart]

    expect engineer().delete("/faults/trunk/2027-02-21").status() == 204
    expect three_days() == [apart, apart, apart]
  })
}

test "a tank that's reported faulty leaves its zone unknown" {
  with_small_camp(() => {
    post_days([[150_000, 60_000, 40_000, 60_000]])
    expect engineer().put("/faults/tower/2027-02-01", `{}`).status() == 204
    expect area_summary("2027-02-20") == "station unknown 50000, east balanced 0"
  })
}

test "a fault needs a known sensor, and days that are in order" {
  with_small_camp(() => {
    expect engineer().put("/faults/other/2027-02-21", `{}`).status() == 404
    expect engineer().put("/faults/trunk/2027-02-21", `{"last_day":"2027-02-20"}`).status() == 400
    expect engineer().delete("/faults/trunk/2027-02-21").status() == 404
  })
}
