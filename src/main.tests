// These tests run the real server on a simulated network, disk and clock.
import json
import server/scenarios { Reply, TestClient, anonymous, as_user }

fn with_server(scene: fn()) {
  scenarios.run(main, settings: ["OFFICE_NAME=office", "OFFICE_PASSWORD=office password"], scene)
}

fn enter(path: Str, name: Str) -> TestClient {
  as_user(name).with_login(anonymous().post(path, "name={name}&password={name}+password", :form))
}

fn sign_up(name: Str) -> TestClient { enter("/join", name) }
fn log_in(name: Str) -> TestClient { enter("/login", name) }

fn give_role(by: TestClient, name: Str, role: Str) -> Reply {
  by.put("/people/{name}", json.object().put("role", role).finish())
}

test "only the office gives out roles" with scenarios {
  with_server(() => {
    (office, ann) = (log_in("office"), sign_up("ann"))
    expect give_role(ann, "ann", "chair").status() == 403
    expect give_role(anonymous(), "ann", "chair").status() == 401
    expect give_role(office, "nobody", "chair").status() == 404
    expect give_role(office, "ann", "queen").status() == 400
    expect give_role(office, "Ann", "chair").body == `{"name":"ann","role":"chair"}`
  })
}
