// These tests run the real server on a simulated network, disk and clock.
import json
import server/scenarios { Reply, TestClient, anonymous, as_user, kill, start }

fn with_server(scene: fn()) {
  scenarios.run(main, settings: ["MANAGER_NAME=meg", "MANAGER_PASSWORD=meg password"], scene)
}

fn log_in(name: Str) -> TestClient {
  as_user(name)
    .with_login(anonymous().post("/login", "name={name}&password={name}+password", :form))
}

test "a stop survives a crash, and a direct time has to name another stop" with scenarios {
  with_server(() => {
    meg = log_in("meg")
    harbor = `{"minutes_from_garage":20,"minutes_to":{"Central":15}}`
    expect meg.put("/stops/Harbor", harbor).status() == 400
    expect meg.put("/stops/Central", `{"minutes_from_garage":10}`).status() == 200

    kill()
    start([])
    expect meg.put("/stops/Harbor", harbor).int_at("minutes_to.Central") == 15
    expect meg.put("/stops/Central", harbor).status() == 400
    expect meg.put("/stops/garage", harbor).status() == 400
    expect meg.put("/stops/Zoo", `{"minutes_from_garage":-1}`).status() == 400
    expect anonymous().put("/stops/Zoo", harbor).status() == 401
  })
}

fn add_account(by: TestClient, name: Str, role: Str) -> Reply {
  account = json.object().put("name", name).put("password", "{name} password").put("role", role)
  by.post("/accounts", account.finish())
}

fn hire(by: TestClient, name: Str, role: Str = "driver") -> TestClient {
  expect add_account(by, name, role).status() == 201
  log_in(name)
}

test "dispatchers add accounts, and drivers can't" with scenarios {
  with_server(() => {
    dee = hire(log_in("meg"), "dee", "dispatcher")
    ann = hire(dee, "ann")
    expect add_account(dee, "ann", "driver").status() == 409
    expect add_account(dee, "max", "manager").status() == 400
    expect add_account(ann, "bo", "driver").status() == 403
    expect ann.put("/stops/Zoo", `{"minutes_from_garage":5}`).status() == 403

    accounts = dee.get("/accounts")
    expect [0, 1, 2].map(i => accounts.text_at("accounts.{i}.role"))
      == ["manager", "dispatcher", "driver"]
  })
}

test "an account is disabled, or its password reset, only by someone of a higher role"
    with scenarios {
  with_server(() => {
    meg = log_in("meg")
    (dee, dan) = (hire(meg, "dee", "dispatcher"), hire(meg, "dan", "dispatcher"))
    account = "/accounts/{meg.get("/accounts").text_at("accounts.1.id")}"
    expect dan.post("{account}/disable", "").status() == 403
    expect dan.put("{account}/password", `{"password":"taken over"}`).status() == 403

    expect meg.post("{account}/disable", "").status() == 204
    expect dee.get("/accounts").status() == 401
    expect meg.post("{account}/enable", "").status() == 204
    expect meg.put("{account}/password", `{"password":"for one day"}`).status() == 204

    back =
      as_user("dee").with_login(anonymous().post("/login", "name=dee&password=for+one+day", :form))
    change = `{"old_password":"for one day","new_password":"dee password"}`
    expect back.post("/password", change).status() == 200
    expect log_in("dee").get("/accounts").status() == 200
  })
}
