import server/scenarios { anonymous, start }
import ./scenes { add_person, admin_settings, job_json, with_server }

test "a person can work with jobs until the admin removes them" with scenarios {
  with_server(() => {
    admin = scenes.log_in("admin")
    id = add_person(admin, "ann").text_at("id")
    expect add_person(admin, "ann").status() == 409
    expect admin.get("/people").text_at("people.1.name") == "ann"

    ann = scenes.log_in("ann")
    expect ann.put("/jobs/backup", job_json("@daily")).status() == 201
    expect admin.delete("/people/{id}").status() == 204
    expect ann.get("/jobs").status() == 401
    expect admin.get("/jobs/backup").status() == 200
  })
}

test "only the admin manages people, and can't be removed" with scenarios {
  with_server(() => {
    admin = scenes.log_in("admin")
    id = add_person(admin, "ann").text_at("id")
    ann = scenes.log_in("ann")
    expect add_person(anonymous(), "bo").status() == 401
    expect add_person(ann, "bo").status() == 403
    expect ann.get("/people").status() == 403
    expect ann.delete("/people/{id}").status() == 403
    expect admin.delete("/people/{admin.get("/people").text_at("people.0.id")}").status() == 403
  })
}

test "a new password or a logout ends a session" with scenarios {
  with_server(() => {
    admin = scenes.log_in("admin")
    expect admin.post("/password", `{"password":"wrong one","new_password":"a better one"}`)
        .status()
      == 403
    changed = admin.post("/password", `{"password":"admin password","new_password":"a better one"}`)
    expect admin.get("/jobs").status() == 401

    renewed = anonymous().with_login(changed)
    expect renewed.post("/logout", "").status() == 204
    expect renewed.get("/jobs").status() == 401
    expect anonymous().post("/login", `{"name":"admin","password":"a better one"}`).status() == 200
  })
}

test "an admin who has left is removed by the one who replaces them" with scenarios {
  with_server(() => {
    former = scenes.log_in("admin")
    id = former.get("/people").text_at("people.0.id")
    start(admin_settings("boss"))
    expect scenes.log_in("boss").delete("/people/{id}").status() == 204
    expect former.get("/jobs").status() == 401
  })
}

// Each sequence of restarts has new names, a name that's used again, or both.
test "the latest admin can remove everyone else, and nobody can remove them" with scenarios {
  with_server(() => {
    _ = add_person(scenes.log_in("admin"), "ann")
    var names: List<Text> = ["ann", "admin"]
    for _ in 0..3 {
      name = each("admin", "boss", "chief")
      start(admin_settings(name))
      names.push_unique(name)
    }

    latest_name = names.pop() else panic("there's an admin")
    latest = scenes.log_in(latest_name)
    people = names.map(name => scenes.log_in(name))
    listed = latest.get("/people")
    ids = Map.of_pairs(List.filled_by(listed.int_at("people.size"), i => {
      (listed.text_at("people.{i}.name"), listed.text_at("people.{i}.id"))
    }))

    for person in people + [latest] {
      expect person.delete("/people/{ids[latest_name]}").status() == 403
    }

    key_form = json.object().put("password", "{latest_name} password").finish()
    expect latest.post("/machines/db1/keys", key_form).status() == 201
    for name in names { expect latest.delete("/people/{ids[name]}").status() == 204 }

    // A setting that was left behind doesn't bring a removed admin back.
    start(admin_settings("admin"))
    for person in people { expect person.get("/jobs").status() == 401 }
    expect latest.get("/people").int_at("people.size") == 1
  })
}
