import server/scenarios { anonymous, checkpoint }
import ./scenes { add_planner, mailed_code, try_login, with_server }

with scenarios

test "an invited planner chooses a password, with a code that works once" {
  with_server(() => {
    since = checkpoint()
    expect scenes.invite(scenes.log_in("admin"), "ann").status() == 204
    code = mailed_code(since, "ann")
    expect try_login("ann").status() == 401
    expect scenes.choose_password(code).status() == 204
    expect scenes.choose_password(code, "somebody else's choice").status() == 403
    expect scenes.log_in("ann").get("/planners").text_at("items.1.name") == "ann@example.com"
  })
}

test "only an admin invites, and one address can't have two accounts" {
  with_server(() => {
    ann = add_planner("ann")
    expect scenes.invite(ann, "ann.again").status() == 403
    expect scenes.invite(anonymous(), "stranger").status() == 401
    expect scenes.invite(scenes.log_in("admin"), "ANN").status() == 409
  })
}

test "a disabled planner is kept out until they're enabled" {
  with_server(() => {
    (ann, admin) = (add_planner("ann"), scenes.log_in("admin"))
    id = admin.get("/planners").text_at("items.1.id")
    expect ann.post("/planners/{id}/disable", "").status() == 403
    expect admin.post("/planners/{id}/disable", "").status() == 204
    expect ann.get("/possessions").status() == 401 and try_login("ann").status() == 403
    expect admin.post("/planners/{id}/enable", "").status() == 204
    expect scenes.log_in("ann").get("/possessions").status() == 200
  })
}

test "a forgotten password is replaced by mail" {
  with_server(() => {
    (old_session, since) = (scenes.log_in("admin"), checkpoint())
    expect anonymous().post("/password/forgot", `{"name":"admin@example.com"}`).status() == 202
    expect scenes.choose_password(mailed_code(since, "admin"), "a newer password").status() == 204
    expect old_session.get("/planners").status() == 401 and try_login("admin").status() == 401
    expect try_login("admin", "a newer password").status() == 200
  })
}

test "logging out ends the session" {
  with_server(() => {
    admin = scenes.log_in("admin")
    expect admin.post("/logout", "").status() == 204
    expect admin.get("/planners").status() == 401
  })
}
