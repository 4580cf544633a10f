// A capacity planner's report on the jobs that arrived each minute of a quarter of an hour.
import sustained { Timeline, Tracker }
import time

// The meter was down for the minute that's none.
const jobs: List<Int?> = [40, 55, 180, 220, 90, 35, 30, 45, 260, none, 210, 60, 40, 35, 50]

fn date_of(timeline: Timeline, tick: Int) -> Moment {
  timeline.start_of(tick) else panic("these ticks are all within one hour")
}

fn print_records(tracker: Tracker, timeline: Timeline) {
  for record in tracker.records() {
    if record.best is some(best) {
      date = date_of(timeline, best.first_tick)
      Console.print("Busiest {record.duration} min: {best.total} jobs, from {date}")
    } else {
      Console.print("Busiest {record.duration} min: no complete stretch yet")
    }
  }
}

fn print_rates(tracker: Tracker, buffer: Int) {
  for backlog in tracker.backlogs {
    Console.print("At {backlog.rate} a minute, the queue would reach {backlog.peak}")
  }

  match tracker.recommend(buffer) {
    some(rate) => Console.print("A queue of {buffer} needs {rate} a minute")
    none => Console.print("None of these rates fits a queue of {buffer}")
  }
}

fn main() {
  start = time.parse("2027-01-04T09:00:00Z") else panic("the date is written correctly")
  timeline = Timeline { start, tick_length: 1m }

  var tracker = Tracker.new(durations: [1, 2, 5, 10], rates: [100, 150, 200, 300])
  for minute, count in jobs {
    if count is some(amount) { tracker.add(minute, amount) }
  }

  print_records(tracker, timeline)
  print_rates(tracker, 200)
}
