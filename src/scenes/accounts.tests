// Who may add an account, and who may change one.
import server/scenarios { anonymous, as_user }
import ../main { with_server }
import ./helpers/requests { add_account, hire, log_in, move_stop }

test "dispatchers add accounts, and drivers can't" with scenarios {
  with_server(() => {
    dee = hire(log_in("meg"), "dee", "dispatcher")
    ann = hire(dee, "ann")
    expect add_account(dee, "ann", "driver").status() == 409
    expect add_account(dee, "max", "manager").status() == 400
    expect add_account(ann, "bo", "driver").status() == 403
    expect move_stop(ann, "Zoo", 5).status() == 403

    accounts = dee.get("/accounts")
    expect [0, 1, 2].map(i => accounts.text_at("accounts.{i}.role"))
      == ["manager", "dispatcher", "driver"]
  })
}

test "only the manager adds a dispatcher" with scenarios {
  with_server(() => {
    meg = log_in("meg")
    dee = hire(meg, "dee", "dispatcher")
    expect add_account(dee, "eve", "dispatcher").status() == 403
    expect meg.get("/accounts").int_at("accounts.size") == 2
    expect add_account(dee, "fay", "driver").status() == 201
    expect add_account(dee, "fay", "dispatcher").status() == 403
    expect add_account(meg, "eve", "dispatcher").text_at("role") == "dispatcher"
  })
}

test "an account is disabled, or its password reset, only by someone of a higher role"
    with scenarios {
  with_server(() => {
    meg = log_in("meg")
    (dee, dan) = (hire(meg, "dee", "dispatcher"), hire(meg, "dan", "dispatcher"))
    account = "/accounts/{meg.get("/accounts").text_at("accounts.1.id")}"
    expect dan.post("{account}/disable", "").status() == 403
    expect dan.put("{account}/password", `{"password":"taken over"}`).status() == 403

    expect meg.post("{account}/disable", "").status() == 204
    expect dee.get("/accounts").status() == 401
    expect meg.post("{account}/enable", "").status() == 204
    expect meg.put("{account}/password", `{"password":"for one day"}`).status() == 204

    back =
      as_user("dee").with_login(anonymous().post("/login", "name=dee&password=for+one+day", :form))
    change = `{"old_password":"for one day","new_password":"dee password"}`
    expect back.post("/password", change).status() == 200
    expect log_in("dee").get("/accounts").status() == 200
  })
}
