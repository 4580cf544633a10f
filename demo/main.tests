import system { FakeLog, FakeStdout }

test "the report leaves out the stretches that span the outage" {
  var stdout = FakeStdout.new()
  code = with Console = edit stdout, Log = FakeLog.new() { main() }
  expect code == 0
  expect stdout.out.utf8_lossy().lines() == [
    "Busiest 1 min: 260 jobs, from 2027-01-04T09:08:00.000Z",
    "Busiest 2 min: 400 jobs, from 2027-01-04T09:02:00.000Z",
    "Busiest 5 min: 585 jobs, from 2027-01-04T09:00:00.000Z",
    "Busiest 10 min: no complete stretch yet",
    "At 100 a minute, the queue would reach 270",
    "At 150 a minute, the queue would reach 170",
    "At 200 a minute, the queue would reach 70",
    "At 300 a minute, the queue would reach 0",
    "A queue of 200 needs 150 a minute",
  ]
}
