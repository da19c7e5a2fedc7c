import server/scenarios { anonymous }
import ./scenes { join, log_in, with_server }

with scenarios

test "only an administrator gives roles" {
  with_server(() => {
    (ann, id) = join("ann")
    (admin, path, role) = (log_in("admin"), "/people/{id}/role", `{"role":"planner"}`)
    expect anonymous().put(path, role).status() == 401
    expect ann.put(path, role).status() == 403
    expect admin.put(path, role).text_at("role") == "planner"
    expect ann.put(path, `{"role":"quality"}`).status() == 403
    expect admin.put(path, `{"role":"king"}`).status() == 400
    expect admin.put("/people/nobody/role", role).status() == 404
  })
}

test "an administrator can't take a role" {
  with_server(() => {
    id = anonymous().post("/login", "name=admin&password=admin+password", :form).text_at("id")
    expect log_in("admin").put("/people/{id}/role", `{"role":"quality"}`).status() == 409
  })
}
