// These tests run the real server on a simulated network, disk and clock.
import server/scenarios { TestClient, anonymous, as_user, kill, start }

fn with_server(scene: fn()) {
  scenarios.run(main, settings: ["MANAGER_NAME=meg", "MANAGER_PASSWORD=meg password"], scene)
}

fn log_in(name: Str) -> TestClient {
  as_user(name)
    .with_login(anonymous().post("/login", "name={name}&password={name}+password", :form))
}

test "a stop survives a crash, and a direct time has to name another stop" with scenarios {
  with_server(() => {
    meg = log_in("meg")
    harbor = `{"minutes_from_garage":20,"minutes_to":{"Central":15}}`
    expect meg.put("/stops/Harbor", harbor).status() == 400
    expect meg.put("/stops/Central", `{"minutes_from_garage":10}`).status() == 200

    kill()
    start([])
    expect meg.put("/stops/Harbor", harbor).int_at("minutes_to.Central") == 15
    expect meg.put("/stops/Central", harbor).status() == 400
    expect meg.put("/stops/garage", harbor).status() == 400
    expect meg.put("/stops/Zoo", `{"minutes_from_garage":-1}`).status() == 400
    expect anonymous().put("/stops/Zoo", harbor).status() == 401
  })
}
