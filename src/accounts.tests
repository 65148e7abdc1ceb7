import tasks
import server/scenarios { anonymous, checkpoint }
import ./scenes { add_planner, column, id_of, mailed_code, name_admin, try_login, with_server }

with scenarios

fn is_shut_out(name: Str) -> Bool {
  reply = try_login(name)
  reply.status() == 403 and reply.text_at("code") == "shut_out"
}

test "an invited planner chooses a password, with a code that works once" {
  with_server(() => {
    since = checkpoint()
    expect scenes.invite(scenes.log_in("admin"), "ann").status() == 204
    code = mailed_code(since, "ann")
    expect try_login("ann").status() == 401
    expect scenes.choose_password(code).status() == 204
    expect scenes.choose_password(code, "somebody else's choice").status() == 403
    expect scenes.log_in("ann").get("/planners").text_at("items.1.name") == "ann@example.com"
  })
}

test "only an admin invites, and one address can't have two accounts" {
  with_server(() => {
    ann = add_planner("ann")
    expect scenes.invite(ann, "ann.again").status() == 403
    expect scenes.invite(anonymous(), "stranger").status() == 401
    expect scenes.invite(scenes.log_in("admin"), "ANN").status() == 409
  })
}

test "a disabled planner is kept out until they're enabled" {
  with_server(() => {
    (ann, admin) = (add_planner("ann"), scenes.log_in("admin"))
    id = admin.get("/planners").text_at("items.1.id")
    expect ann.post("/planners/{id}/disable", "").status() == 403
    expect admin.post("/planners/{id}/disable", "").status() == 204
    expect ann.get("/possessions").status() == 401 and try_login("ann").status() == 403
    expect admin.post("/planners/{id}/enable", "").status() == 204
    expect scenes.log_in("ann").get("/possessions").status() == 200
  })
}

test "a new admin disables the old one, who's kept out through a restart until they're enabled" {
  with_server(() => {
    (ann, first) = (add_planner("ann"), scenes.log_in("admin"))
    name_admin("cy")
    cy = scenes.log_in("cy")
    expect scenes.disable(cy, "cy").status() == 403 and scenes.disable(ann, "admin").status() == 403
    expect cy.post("/planners/nobody/disable", "").status() == 404
    expect scenes.disable(cy, "admin").status() == 204
    expect first.get("/planners").status() == 401 and is_shut_out("admin")

    name_admin("admin")
    expect first.get("/planners").status() == 401 and is_shut_out("admin")
    expect ann.post("/planners/{id_of("admin")}/enable", "").status() == 403
    expect cy.post("/planners/{id_of("admin")}/enable", "").status() == 204
    expect first.get("/planners").status() == 401
    expect scenes.disable(scenes.log_in("admin"), "cy").status() == 204
  })
}

test "when two admins disable each other at once, just one succeeds, and stays enabled" {
  set_time_limit(5m)
  with_server(() => {
    name_admin("cy")
    names = ["admin", "cy"]
    (admins, ids) = (names.map(name => scenes.log_in(name)), names.map(name => id_of(name)))
    statuses = simulate(only: [], () => {
      tasks.map_index(2, i => admins[i].post("/planners/{ids[1 - i]}/disable", "").status())
    })

    expect statuses.sorted() == [204, 401]
    winner = statuses.find(204) else panic("one succeeded")
    expect column("select id from st_member where not disabled") == [copy ids[winner]]
  })
}

test "naming a planner in ADMIN_EMAIL doesn't make them an admin" {
  with_server(() => {
    ann = add_planner("ann")
    name_admin("ann")
    expect scenes.disable(ann, "admin").status() == 403
  })
}

test "a forgotten password is replaced by mail" {
  with_server(() => {
    (old_session, since) = (scenes.log_in("admin"), checkpoint())
    expect anonymous().post("/password/forgot", `{"name":"admin@example.com"}`).status() == 202
    expect scenes.choose_password(mailed_code(since, "admin"), "a newer password").status() == 204
    expect old_session.get("/planners").status() == 401 and try_login("admin").status() == 401
    expect try_login("admin", "a newer password").status() == 200
  })
}

test "logging out ends the session" {
  with_server(() => {
    admin = scenes.log_in("admin")
    expect admin.post("/logout", "").status() == 204
    expect admin.get("/planners").status() == 401
  })
}
