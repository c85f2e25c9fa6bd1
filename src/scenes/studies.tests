// Adding studies, and listing them.
import json
import server/scenarios
import ../main { with_server }
import ./lab { add_study, give_role, hire, log_in, sign_up }

test "researchers add studies, which only people with a role see" with scenarios {
  with_server(() => {
    office = log_in("office")
    (ann, cy, zed) =
      (hire(office, "ann", "researcher"), hire(office, "cy", "chair"), sign_up("zed"))
    id = ann.post("/studies", `{"title":"Texting"}`).text_at("id")
    expect ann.post("/studies", `{"title":" "}`).status() == 400
    expect cy.post("/studies", `{"title":"Mine"}`).status() == 403
    expect cy.get("/studies/{id}").text_at("title") == "Texting"
    expect cy.get("/studies/other").status() == 404
    expect office.get("/people").int_at("items.size") == 2

    expect give_role(office, "ann", "outsider").status() == 200
    for outsider in [ann, zed] {
      expect outsider.get("/people").status() == 403
      expect outsider.get("/studies").status() == 403
      expect outsider.get("/studies/{id}").status() == 403
    }
  })
}

test "a list comes in pages" with scenarios {
  with_server(() => {
    ann = hire(log_in("office"), "ann", "researcher")
    for title in ["a", "b", "c"] { _ = add_study(ann, title) }

    first = ann.get("/studies?limit=2")
    second = ann.get("/studies?limit=2&from={first.text_at("next")}")
    expect first.int_at("items.size") == 2 and second.int_at("items.size") == 1
    expect second.text_at("items.0.title") == "c" and second.json_at("next") == "null"
  })
}

test "a title has at most 200 bytes, and a page has 1 to 200 items" with scenarios {
  with_server(() => {
    ann = hire(log_in("office"), "ann", "researcher")
    for (title, status) in [("é".repeat(100), 201), ("é".repeat(100) + "e", 400)] {
      expect ann.post("/studies", json.object().put("title", title).finish()).status() == status
    }

    expect [0, 1, 200, 201].map(limit => ann.get("/studies?limit={limit}").status())
      == [400, 200, 200, 400]
  })
}
