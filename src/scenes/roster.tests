// The station's members, vehicles and qualifications.
import tasks
import server/scenarios { anonymous, kill, start }
import ./helpers { add_member, engine, log_in, with_server }

test "the first chief is added once, and only members see the roster" with scenarios {
  with_server(() => {
    kill()
    start([])
    chief = log_in("chief")
    expect chief.get("/members").int_at("members.size") == 1
    expect chief.get("/members").text_at("members.0.duties.0") == "chief"
    expect anonymous().get("/members").status() == 401

    expect chief.post("/logout", "").status() == 204
    expect chief.get("/members").status() == 401
  })
}

test "only a chief adds members and gives them duties" with scenarios {
  with_server(() => {
    chief = log_in("chief")
    ann = add_member(chief, "ann")
    expect ann.post("/members", `{"name":"bo","password":"bo password"}`).status() == 403
    expect ann.patch("/members/ann", `{"duties":["chief"]}`).status() == 403
    expect ann.put("/members/chief/password", `{"password":"now it's mine"}`).status() == 403
    expect chief.post("/members", `{"name":"ann","password":"a new password"}`).status() == 409
    expect chief.post("/members", `{"name":"Bo","password":"bo password"}`).status() == 400

    expect chief.patch("/members/ann", `{"duties":["chief"]}`).status() == 200
    expect ann.post("/members", `{"name":"bo","password":"bo password"}`).status() == 201
  })
}

test "a member who has left is shut out until they're taken back" with scenarios {
  with_server(() => {
    chief = log_in("chief")
    ann = add_member(chief, "ann", ["dispatch"])
    expect chief.patch("/members/ann", `{"active":false}`).text_at("duties.0") == "dispatch"
    expect ann.get("/members").status() == 401
    expect anonymous().post("/login", "name=ann&password=ann+password", :form).status() == 403

    expect chief.patch("/members/ann", `{"active":true}`).status() == 200
    expect log_in("ann").get("/members").status() == 200
  })
}

test "the station keeps a chief, even if two dismiss each other at once" with scenarios {
  with_server(() => {
    chief = log_in("chief")
    expect chief.patch("/members/chief", `{"duties":[]}`).status() == 409
    expect chief.patch("/members/chief", `{"active":false}`).status() == 409

    ann = add_member(chief, "ann", ["chief"])
    statuses = simulate(only: [], () => tasks.map_index(2, i => {
      (client, other) = if i == 0 { (chief, "ann") } else { (ann, "chief") }
      client.patch("/members/{other}", `{"duties":[]}`).status()
    }))

    expect statuses.sorted() == [200, 403]
  })
}

test "a member changes their password, and a chief replaces a forgotten one" with scenarios {
  with_server(() => {
    chief = log_in("chief")
    ann = add_member(chief, "ann")
    change = `{"old_password":"ann password","new_password":"a secret of my own"}`
    expect ann.post("/password", change).status() == 200
    expect anonymous().post("/login", "name=ann&password=ann+password", :form).status() == 401

    expect chief.put("/members/ann/password", `{"password":"ann password"}`).status() == 204
    expect log_in("ann").get("/members").status() == 200
    expect chief.put("/members/chief/password", `{"password":"a stolen session"}`).status() == 409
  })
}

test "a chief says which seats each vehicle needs" with scenarios {
  with_server(() => {
    chief = log_in("chief")
    ann = add_member(chief, "ann")
    expect ann.put("/vehicles/engine", engine).status() == 403
    expect chief.put("/vehicles/engine", engine).status() == 200
    expect ann.get("/vehicles").text_at("vehicles.0.seats.0.skills.0") == "driver"

    expect chief.put("/vehicles/van", `{"seats":[]}`).status() == 400
    expect chief.put("/vehicles/van", `{"seats":[{"name":"a"},{"name":"a"}]}`).status() == 400
    expect chief.put("/vehicles/van", `{"seats":[{"name":"a","skills":["Pump"]}]}`).status() == 400

    expect ann.delete("/vehicles/engine").status() == 403
    expect chief.delete("/vehicles/engine").status() == 204
    expect chief.delete("/vehicles/engine").status() == 404
  })
}

test "a training officer records and withdraws dated qualifications" with scenarios {
  with_server(() => {
    chief = log_in("chief")
    (ann, tom) = (add_member(chief, "ann"), add_member(chief, "tom", ["training"]))
    path = "/members/ann/qualifications"
    one_day = `{"skill":"driver","valid_from":"2027-02-01","valid_through":"2027-02-01"}`
    expect ann.post(path, one_day).status() == 403
    expect tom.post("/members/nobody/qualifications", one_day).status() == 404
    expect tom.post(path, one_day.replace(`02-01"}`, `01-31"}`)).status() == 400

    id = tom.post(path, one_day).text_at("id")
    expect ann.get(path).text_at("qualifications.0.valid_through") == "2027-02-01"
    expect ann.delete("{path}/{id}").status() == 403
    expect tom.delete("{path}/{id}").status() == 204
    expect ann.get(path).int_at("qualifications.size") == 0
  })
}
