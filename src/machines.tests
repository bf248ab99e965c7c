import server/scenarios
import ./scenes { add_key, add_person, job_json, log_in, with_key, with_server }

test "a machine's key is shown once, listed under that machine, and revoked" with scenarios {
  with_server(() => {
    admin = log_in("admin")
    key = add_key(admin, "db1")
    expect key.status() == 201
    listed = admin.get("/machines/db1/keys")
    expect listed.text_at("keys.0.id") == key.text_at("id")
    expect not listed.contains(key.text_at("key"))
    expect admin.get("/machines/db2/keys").int_at("keys.size") == 0

    expect admin.delete("/machines/db2/keys/{key.text_at("id")}").status() == 404
    expect admin.delete("/machines/db1/keys/{key.text_at("id")}").status() == 204
    expect admin.get("/machines/db1/keys").int_at("keys.size") == 0
  })
}

test "making a key takes the admin and their password" with scenarios {
  with_server(() => {
    admin = log_in("admin")
    _ = add_person(admin, "ann")
    expect log_in("ann").post("/machines/db1/keys", `{"password":"ann password"}`).status() == 403
    expect admin.post("/machines/db1/keys", `{"password":"wrong one"}`).status() == 403
  })
}

test "a key can't read or define jobs" with scenarios {
  with_server(() => {
    db1 = with_key("db1", add_key(log_in("admin"), "db1"))
    expect db1.get("/jobs").status() == 401
    expect db1.put("/jobs/backup", job_json("@daily")).status() == 401
  })
}
