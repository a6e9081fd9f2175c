// These tests run the real server on a simulated network, disk and clock.
import server/scenarios { TestClient, anonymous, as_user, kill, start }

fn with_server(scenario: fn()) {
  scenarios.run(main, settings: ["CHIEF_NAME=chief", "CHIEF_PASSWORD=chief password"], scenario)
}

fn log_in(name: Str) -> TestClient {
  as_user(name)
    .with_login(anonymous().post("/login", "name={name}&password={name}+password", :form))
}

test "the first chief is added once, and only members see the roster" with scenarios {
  with_server(() => {
    kill()
    start([])
    chief = log_in("chief")
    expect chief.get("/members").int_at("members.size") == 1
    expect chief.get("/members").text_at("members.0.duties.0") == "chief"
    expect anonymous().get("/members").status() == 401

    expect chief.post("/logout", "").status() == 204
    expect chief.get("/members").status() == 401
  })
}
