// Which names a line may be given.
import server/scenarios { Reply }
import ./scenes { amend, book, log_in, plan_on, with_server }

with scenarios

fn blames_line(reply: Reply) -> Bool { reply.status() == 400 and reply.text_at("field") == "line" }

test "a line can't be booked or renamed with no letter or digit" {
  with_server(() => {
    planner = log_in("admin")
    id = book(planner, "2027-05-19")
    for name in ["\u{200B}", "\u{3164}", "-", " ", ""] {
      expect blames_line(planner.post("/possessions", plan_on("2027-05-19", name)))
      expect blames_line(amend(planner, id, revision: 1, plan_on("2027-05-19", name)))
    }

    for index, name in ["Llŷn Branch", "7"] {
      expect planner.post("/possessions", plan_on("2027-05-19", name)).status() == 201
      expect amend(planner, id, revision: index + 1, plan_on("2027-05-19", name)).status() == 200
    }
  })
}
