import server/scenarios { anonymous }
import ./scenes { in_factory, join, log_in, ok, with_server }

with scenarios

test "only an administrator gives roles" {
  with_server(() => {
    (ann, id) = join("ann")
    (admin, path, role) = (log_in("admin"), "/people/{id}/role", `{"role":"planner"}`)
    expect anonymous().put(path, role).status() == 401
    expect ann.put(path, role).status() == 403
    expect admin.put(path, role).text_at("role") == "planner"
    expect ann.put(path, `{"role":"quality"}`).status() == 403
    expect admin.put(path, `{"role":"king"}`).status() == 400
    expect admin.put("/people/nobody/role", role).status() == 404
  })
}

test "an administrator can't take a role" {
  with_server(() => {
    id = anonymous().post("/login", "name=admin&password=admin+password", :form).text_at("id")
    expect log_in("admin").put("/people/{id}/role", `{"role":"quality"}`).status() == 409
  })
}

test "someone whose role is taken away is shut out at once" {
  with_server(() => {
    (ann, id) = join("ann")
    admin = log_in("admin")
    ok(admin.put("/people/{id}/role", `{"role":"planner"}`))
    expect admin.get("/people").text_at("items.1.role") == "planner"
    expect ann.get("/people").status() == 403
    ok(ann.get("/parts"))
    ok(admin.delete("/people/{id}/role"))
    expect ann.get("/parts").status() == 403
  })
}

test "a customer's people belong to a known customer, and can't read the maker's data" {
  in_factory(team => {
    (_, id) = join("ann")
    expect team.admin.put("/people/{id}/role", `{"role":{"customer":"NOBODY"}}`).status() == 400
    for path in ["/parts", "/modules", "/customers", "/people"] {
      expect team.acme.get(path).status() == 403
    }
  })
}
