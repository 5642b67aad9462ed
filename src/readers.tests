import server/store
import ./publication

test "closed weeks are listed in order, and each can be fetched" {
  var closed: ClosedWeeks = store.Table()
  for week in [Week { year: 2027, number: 1 }, Week { year: 2026, number: 53 }] {
    closed.insert(week, publication.publish(week, [], 10))
  }

  expect reply(closed, :list_weeks) == "OK 2\n2026-W53\n2027-W01\n"
  expect reply(closed, :get(Week { year: 2027, number: 1 }))
    == "OK 3\nweek: 2027-W01\nminimum crowd: 10\nwithheld: everything, as there were too few reports\n"
  expect reply(closed, :get(Week { year: 2027, number: 2 })) == "ERR unpublished\n"
}
