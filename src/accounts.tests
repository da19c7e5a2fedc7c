import server/scenarios { anonymous }
import ./scenes { hire, ok, with_server }

test "a new password needs the old one, and ends the old session" with scenarios {
  with_server(() => {
    planner = hire("planner")
    passwords = `{"old_password":"planner password","new_password":"a better secret"}`
    expect planner.post("/password", passwords.replace("planner", "wrong")).status() == 403
    renewed = anonymous().with_login(planner.post("/password", passwords))
    expect planner.get("/parts").status() == 401
    ok(renewed.get("/parts"))
  })
}
