import ./helpers { deal_for }

fn listed(list: Shortlist) -> List<Text> {
  list.entries.map(entry => "{entry.number} {entry.deal.customer}")
}

test "a deal is listed once, and a removed one's number isn't used again" {
  var list = Shortlist {}
  for customer in ["Fjord", "Kite", "Fjord"] { list.add(deal_for(customer)) }
  list.remove(2)
  list.add(deal_for("Tern"))
  expect listed(list) == ["1 Fjord", "3 Tern"]
}

// The browser's storage can be cleared while the page still offers to put an option back.
test "an option that's put back on a list that has started over shares no number" {
  removed = Entry { number: 1, deal: deal_for("Fjord") }

  var early = Shortlist {}
  early.put_back(removed)
  early.add(deal_for("Kite"))
  expect listed(early) == ["1 Fjord", "2 Kite"]

  var late = Shortlist {}
  late.add(deal_for("Kite"))
  late.put_back(removed)
  expect listed(late) == ["1 Kite", "2 Fjord"]
}
