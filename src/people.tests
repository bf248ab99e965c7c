import server/scenarios { anonymous }
import ./scenes { add_person, job_json, with_server }

test "a person can work with jobs until the admin removes them" with scenarios {
  with_server(() => {
    admin = scenes.log_in("admin")
    id = add_person(admin, "ann").text_at("id")
    expect add_person(admin, "ann").status() == 409
    expect admin.get("/people").text_at("people.1.name") == "ann"

    ann = scenes.log_in("ann")
    expect ann.put("/jobs/backup", job_json("@daily")).status() == 201
    expect admin.delete("/people/{id}").status() == 204
    expect ann.get("/jobs").status() == 401
    expect admin.get("/jobs/backup").status() == 200
  })
}

test "only the admin manages people, and can't be removed" with scenarios {
  with_server(() => {
    admin = scenes.log_in("admin")
    id = add_person(admin, "ann").text_at("id")
    ann = scenes.log_in("ann")
    expect add_person(anonymous(), "bo").status() == 401
    expect add_person(ann, "bo").status() == 403
    expect ann.get("/people").status() == 403
    expect ann.delete("/people/{id}").status() == 403
    expect admin.delete("/people/{admin.get("/people").text_at("people.0.id")}").status() == 403
  })
}

test "a new password or a logout ends a session" with scenarios {
  with_server(() => {
    admin = scenes.log_in("admin")
    expect admin.post("/password", `{"password":"wrong one","new_password":"a better one"}`)
        .status()
      == 403
    changed = admin.post("/password", `{"password":"admin password","new_password":"a better one"}`)
    expect admin.get("/jobs").status() == 401

    renewed = anonymous().with_login(changed)
    expect renewed.post("/logout", "").status() == 204
    expect renewed.get("/jobs").status() == 401
    expect anonymous().post("/login", `{"name":"admin","password":"a better one"}`).status() == 200
  })
}
