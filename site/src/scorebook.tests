test "sound scores read back as they were saved" (wins: List<(Ticket, Score)>) {
  var records = Records {}
  for (ticket, score) in wins { records.add(ticket.code(), score) }

  expect read(json.encode(records)) == Reading { records, is_damaged: false }
}

test "a score is read whatever comes before and after it" (
  before: Text,
  score: Score,
  after: Text,
) {
  entry = "\"easy-7\" : {json.pretty(json.encode(score))}"
  expect read("{before}{entry}{after}").records.by_code.get("easy-7") == score
}
