test "a client that stops reading is let go, and its street carries on" {
  var town = Town { rules: HouseRules { allowance: 2, round_time: 60s } }, tx = Tx.for_test()
  (slow, visitor) = (town.connect(), town.connect())
  town.obey(edit tx, slow, :join("Elm", "Ann"))
  town.obey(edit tx, visitor, :join("Elm", "Bob"))
  for _ in 0..1000 { town.obey(edit tx, slow, :help) }

  outbox = town.take_outbox(slow)
  expect outbox.is_last and outbox.text.ends_with("You fell too far behind.\n")
  expect outbox.text.size < max_outbox_size + 100

  town.disconnect(edit tx, slow)
  expect town.take_outbox(visitor).text.contains("Ann moves out.")
  town.disconnect(edit tx, visitor)
  expect town.streets.is_empty() and town.clients.is_empty()
}
