import server/store

test "closed weeks are listed in order, and each can be fetched" {
  var closed: ClosedWeeks = store.Table()
  closed.insert(Week { year: 2027, number: 1 }, state.Publication { text: "one\n\ntwo\n" })
  closed.insert(Week { year: 2026, number: 53 }, state.Publication { text: "earlier\n" })

  expect reply(closed, :list_weeks) == "OK 2\n2026-W53\n2027-W01\n"
  expect reply(closed, :get(Week { year: 2027, number: 1 })) == "OK 3\none\n\ntwo\n"
  expect reply(closed, :get(Week { year: 2027, number: 2 })) == "ERR unpublished\n"
}
