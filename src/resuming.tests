// Which failures count after a resume, down to fractions of a second.
import server/scenarios { kill, wait }
import ./samples { at }
import ./scenes { job_json, open_incident, send_exit, set_clock, skip_to, with_job }

// A run's start, from the beginning of the resume's second. A machine's clock may be ahead.
table Start     | offset: Duration {
  second_before | -1s
  just_before   | -1us
  on_the_second | 0s
  early         | 100ms
  late          | 900ms
  next_second   | 1s
  minutes_ahead | 4m
}

data Upload { start: Start, has_failed: Bool }

// The job is paused just after its slot of 10:00, and is resumed in that second or a later one.
test "after a resume, just the runs that are new and start in its second or later count" (
  is_in_slots_second: Bool,
  uploads: [Upload; 3],
  resumes_before: u8,
  restarts: Bool,
) with scenarios {
  set_time_limit(120s)
  with_job("@hourly", (admin, db1) => {
    set_clock("03-01T10:00:00.050")
    expect admin.put("/jobs/backup", job_json("@hourly", paused: true)).status() == 200
    second = if is_in_slots_second { "03-01T10:00:00" } else { "03-01T10:00:25" }
    set_clock("{second}.400")

    var starts = List<Moment>(), expected = "none"
    resume_at = Int(resumes_before) % uploads.size
    for i, upload in uploads {
      if i == resume_at {
        expect admin.put("/jobs/backup", job_json("@hourly")).json_at("incident") == "null"
        if restarts {
          kill()
          scenarios.start([])
        }
      }

      start = at("2027-{second}Z") + upload.start.offset
      if starts.has(start) { continue }
      starts.push(start)
      text = "{start.round_down(1s)}"[5..19] + ".{(start.micros() % 1_000_000).zero_pad(6)}"
      expect send_exit(db1, text, Int(upload.has_failed)).status() == 201
      if i >= resume_at and starts.max() == start {
        if not upload.has_failed {
          expected = "none"
        } else if expected == "none" and upload.start.offset >= 0s {
          expected = "failed {text[6..14]} 1"
        }
      }

      expect open_incident(admin) == expected
    }

    // The slot from before the resume doesn't count, and the next does.
    skip_to("03-01T10:11:00")
    expect open_incident(admin) == expected
    skip_to("03-01T11:11:00")
    expect open_incident(admin)
      == if expected == "none" { "missed 11:00:00 null" } else { expected }
  })
}
