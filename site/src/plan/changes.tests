test "a duty's name is saved as four plain numbers, and reads back whatever they are" (
  from: RosterTime,
  to: RosterTime,
) {
  name = DutyName { job: :bar, from, to }
  change = Change.handover(Handover { giver: 1, taker: 2, duty: name })
  minutes = "\"from\":{from.minute},\"to\":{to.minute}"
  agains = "\"from_again\":{from.again},\"to_again\":{to.again}"
  text = `{"handover":{"giver":1,"taker":2,"duty":{"job":"bar",` + "{minutes},{agains}" + "}}}"
  expect json.encode(change) == text and json.try_decode<Change>(text) == change
}
