// These tests run the real server on a simulated network, disk and clock.
import server/scenarios { TestClient, anonymous, as_user, kill, start }

fn with_server(scene: fn()) {
  scenarios.run(main, settings: ["ADMIN_NAME=root", "ADMIN_PASSWORD=root password"], scene)
}

fn log_in(name: Str) -> TestClient {
  as_user(name)
    .with_login(anonymous().post("/login", "name={name}&password={name}+password", :form))
}

test "the first admin comes from the settings, and stays logged in through a crash" with scenarios {
  with_server(() => {
    admin = log_in("root")
    kill()
    start([])
    expect admin.get("/me").text_at("role") == "admin"
    expect anonymous().get("/me").status() == 401

    expect admin.post("/logout", "").status() == 204
    expect admin.get("/me").status() == 401
  })
}
