import server/scenarios
import ./scenes { with_job }

test "each list's page has from 1 to 1,000 items" with scenarios {
  with_job("@hourly", (admin, _) => {
    for path in [
      "/jobs",
      "/jobs/backup/runs",
      "/jobs/backup/logs",
      "/jobs/backup/missing",
      "/missing",
      "/jobs/backup/incidents",
      "/incidents",
      "/people",
    ] {
      for (limit, status) in [(0, 400), (1, 200), (1000, 200), (1001, 400)] {
        expect admin.get("{path}?limit={limit}").status() == status
      }
    }
  })
}
