import server/scenarios { anonymous }
import ./scenes { log_in, plan_on, with_server }

with scenarios

test "a planner books a possession, and a stranger can't" {
  with_server(() => {
    booked = log_in("admin").post("/possessions", plan_on("2027-06-16"))
    expect booked.status() == 201 and booked.text_at("plan.to_mileage") == "14m 05ch"
    expect anonymous().post("/possessions", plan_on("2027-06-16")).status() == 401
  })
}

test "a plan that makes no sense is refused" {
  with_server(() => {
    (planner, plan) = (log_in("admin"), plan_on("2027-06-16"))
    for bad in [
      plan.replace("14m 05ch", "12m 39ch"),
      plan.replace("14m 05ch", "14m 80ch"),
      plan.replace("T05:30", "T01:00"),
      plan_on("2027-06-16", line: " "),
      plan_on("2027-02-30"),
      plan_on("1969-12-31"),
      plan_on("9999-01-01"),
    ] {
      expect planner.post("/possessions", bad).status() == 400
    }
  })
}
