// Logging in, and adding and removing people.
import server/scenarios { TestClient, anonymous, as_user, kill, start }
import /src/main { restart, with_server }
import ./helpers/clients { add_customer, add_person, hire, id_of, log_in }

with scenarios

test "the first admin comes from the settings, and stays logged in through a crash" {
  with_server(() => {
    admin = log_in("root")
    restart()
    expect admin.get("/me").text_at("role") == "admin"
    expect anonymous().get("/me").status() == 401

    expect admin.post("/logout", "").status() == 204
    expect admin.get("/me").status() == 401
  })
}

test "only an admin adds people, and a customer's login belongs to one company" {
  with_server(() => {
    admin = log_in("root")
    (ann, driver) = (add_customer(admin, "ann"), hire(admin, "dan", "driver"))
    expect ann.get("/me").text_at("customer") == "ann"
    expect add_person(driver, "eve", "quality_manager").status() == 403
    expect add_person(admin, "eve", "admin").status() == 400
    expect add_person(admin, "eve", "customer").status() == 400
    expect add_person(admin, "eve", "customer", "nobody").text_at("field") == "customer"
    expect add_person(admin, "eve", "driver", "ann").status() == 400
    expect add_person(admin, "dan", "dispatcher").status() == 409
    expect admin.post("/customers", `{"id":"ann","name":"Another"}`).status() == 409

    expect admin.get("/people").int_at("items.size") == 3
    expect driver.get("/customers").text_at("items.0.name") == "ann foods"
    expect ann.get("/customers").status() == 403
  })
}

test "a new password or a removal ends a person's sessions" {
  with_server(() => {
    admin = log_in("root")
    first = hire(admin, "dan", "driver")
    changed = first.post("/password", `{"password":"dan password","new_password":"only dan knows"}`)
    second = as_user("dan").with_login(changed)
    expect first.get("/me").status() == 401

    expect admin.delete("/people/{second.get("/me").text_at("id")}").status() == 204
    expect second.get("/me").status() == 401
    expect admin.delete("/people/{admin.get("/me").text_at("id")}").status() == 403
  })
}

// Restarts the server with this admin in its settings.
fn appoint_admin(name: Str) -> TestClient {
  kill()
  start(["ADMIN_NAME={name}", "ADMIN_PASSWORD={name} password"])
  log_in(name)
}

test "an admin who has left can be removed by the one who replaces them" {
  with_server(() => {
    leaver = log_in("root")
    successor = appoint_admin("sam")
    expect successor.delete("/people/{id_of(leaver)}").status() == 204
    expect leaver.get("/pallets").status() == 401
  })
}

// So the newest admin can remove everyone else, and someone who is leaving can't lock them out.
test "an admin can remove anyone but themselves and later admins" {
  (by, whom) = (each(0..3), each(0..3))
  with_server(() => {
    (first, second) = (log_in("root"), appoint_admin("sam"))
    driver = hire(second, "dan", "driver")
    expect second.delete("/people/{id_of(first)}").status() == 204

    by_rank = [driver, second, appoint_admin("toni")]
    expect by_rank[by].delete("/people/{id_of(by_rank[whom])}").status()
      == if by > whom { 204 } else { 403 }
    expect by_rank[whom].get("/me").status() == if by > whom { 401 } else { 200 }
  })
}
