import server/scenarios { anonymous, kill, start }
import ./scenes { log_in, with_server }

test "a job is created once, and outlasts a crash" with scenarios {
  with_server(() => {
    admin = log_in("admin")
    expect admin.put("/jobs/backup", `{"machine":"db1"}`).status() == 201
    kill()
    start([])
    replaced = admin.put("/jobs/backup", `{"machine":"db2"}`)
    expect replaced.status() == 200 and replaced.text_at("machine") == "db2"
  })
}

test "a stranger or a bad name can't define a job" with scenarios {
  with_server(() => {
    admin = log_in("admin")
    expect anonymous().put("/jobs/backup", `{"machine":"db1"}`).status() == 401
    expect admin.put("/jobs/Back%20up", `{"machine":"db1"}`).status() == 404
    expect admin.put("/jobs/backup", `{"machine":""}`).status() == 400
  })
}
