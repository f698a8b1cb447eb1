// What a scene can ask of the server. A helper that returns the reply leaves its test to check it.
import json
import server/scenarios { Reply, TestClient, anonymous, as_user, kill, start, wait }
import ./replies { refusal }
import ./times { at, wait_until }

// ## Accounts

pub fn log_in(name: Str) -> TestClient {
  as_user(name)
    .with_login(anonymous().post("/login", "name={name}&password={name}+password", :form))
}

pub fn add_account(by: TestClient, name: Str, role: Str) -> Reply {
  account = json.object().put("name", name).put("password", "{name} password").put("role", role)
  by.post("/accounts", account.finish())
}

pub fn hire(by: TestClient, name: Str, role: Str = "driver") -> TestClient {
  expect add_account(by, name, role).status() == 201
  log_in(name)
}

// ## The garage

// Adds a stop, or changes its time from the garage.
pub fn move_stop(by: TestClient, name: Str, minutes: Int) -> Reply {
  by.put("/stops/{name}", json.object().put("minutes_from_garage", minutes).finish())
}

// Those that aren't given are the defaults.
pub fn set_limits(
  by: TestClient,
  max_driving: Int = 540,
  min_break: Int = 30,
  max_shift: Int = 780,
) -> Reply {
  limits = json.object()
    .put("max_driving_minutes", max_driving)
    .put("max_minutes_without_break", 330)
    .put("min_break_minutes", min_break)
    .put("max_shift_minutes", max_shift)
    .put("min_rest_minutes", 660)
  by.put("/limits", limits.finish())
}

// ## Shifts

pub fn sign_in_until(driver: TestClient, time: Str) -> Reply {
  driver.post("/shift", json.object().put("until", at(time)).finish())
}

pub fn on_standby(meg: TestClient, name: Str, until: Str = "22:00") -> TestClient {
  driver = hire(meg, name)
  expect sign_in_until(driver, until).status() == 201
  driver
}

pub fn change_until(driver: TestClient, time: Str) -> Reply {
  driver.put("/shift", json.object().put("until", at(time)).finish())
}

// Signing in is refused in the minute before this one, and works in this one.
pub fn expect_rested_at(driver: TestClient, time: Str) {
  wait_until(time, early_by: 1m)
  expect refusal(driver.post("/shift", "\{}")) == "409 not_rested"
  wait(1m)
  expect driver.post("/shift", "\{}").text_at("from") == at(time)
}

// ## Offers

pub fn ask(driver: TestClient) -> Reply { driver.post("/shift/ask", "") }

pub fn answer(driver: TestClient, day: Reply, choice: Str) -> Reply {
  driver.post("/offers/{day.text_at("offer.id")}/{choice}", "")
}

// Asks for work, and accepts whatever is offered.
pub fn take_work(driver: TestClient) {
  day = ask(driver)
  if day.json_at("offer") != "null" { expect answer(driver, day, "accept").status() == 200 }
}

// When the driver would have to set out for what they're offered, if they're offered anything.
pub fn offered_leave_by(driver: TestClient) -> Text? {
  day = ask(driver)
  if day.json_at("offer") == "null" { none } else { day.text_at("offer.work.leave_by") }
}

// ## Giving work by name, and taking it back

pub fn assign(
  by: TestClient,
  driver_id: Str,
  run_id: Str,
  from: Str? = none,
  to: Str? = none,
) -> Reply {
  var wanted = json.object().put("run_id", run_id)
  if from is some(time) { wanted = wanted.put("from", at(time)) }
  if to is some(time) { wanted = wanted.put("to", at(time)) }
  by.post("/drivers/{driver_id}/assign", wanted.finish())
}

pub fn release(by: TestClient, driver_id: Str, run_id: Str) -> Reply {
  by.post("/drivers/{driver_id}/release", json.object().put("run_id", run_id).finish())
}

pub fn cancel_at(meg: TestClient, run_id: Str, time: Str) {
  wait_until(time)
  expect meg.delete("/runs/{run_id}").status() == 204
}

// ## Restarts

pub fn restart() {
  kill()
  start([])
}

// The test is run both ways.
pub fn maybe_restart() {
  if each(false, true) { restart() }
}
