import ./bills { Bill, Job }
import ./coverage { find_cover }
import ./examples { day, front_door, visit }

type Week = Int where 0 <= it <= 120

fn after(weeks: Week) -> Date {
  day("2020-01-01").plus_days(weeks * 7) else panic("too late")
}

test "a bar is in force just when there's cover" (
  visits: [(Week, Bool, Job)],
  now: Week,
  cost: Cost,
) {
  bills: List<Bill> = visits.map(((week, is_motor, job)) => {
    visit("Bolt", "{after(week)}", part: if is_motor { "Motor" } else { "Sensor" }, job: job)
  })

  history = History { machine: front_door(), bills }
  rows = Timeline(history.as_of(after(now), 1), ["Motor"], after(now)).lanes[0].rows
  in_force = rows.filter(row => row.bars[Int(cost)].1?.standing == Standing.in_force)
  match find_cover(history, "Motor", cost, after(now), 1, "Bolt") {
    some(cover) => expect in_force.any(row => row.work == cover.work)
    none => expect in_force.is_empty()
  }
}
