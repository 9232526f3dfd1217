fn parse_action(fields: Str) -> Action {
  parse_event(`{"at":"2027-01-05T09:00:00Z","terminal":"T1",` + fields + "}").action.value
}

fn complaint(fields: Str) -> Text {
  _ = parse_action(fields) catch e { return e.reason }
  "accepted"
}

test "each kind of event is read" {
  expect parse_action(
    `"event":"queued","id":"a","prompt":"prize","text":"Premio: 20 euros","important":{"amount":[2,3]}`
  ) is :queued(script) and script.important.get("amount") == [2, 3]
  expect parse_action(`"event":"started","id":"a"`) == :started(Subject { id: "a" })
  expect parse_action(`"event":"word","id":"a","number":2`) == :word(WordEnd { id: "a", number: 2 })
  expect parse_action(`"event":"finished","id":"a"`) == :finished(Subject { id: "a" })
  expect parse_action(`"event":"interrupted","id":"a"`) == :interrupted(Subject { id: "a" })
  expect parse_action(`"event":"flushed"`) == :flushed
  expect parse_action(`"event":"restarted","battery":80`) == :restarted
  expect parse_action(`"event":"key","key":"skip"`) is :key(press) and press.is_skip(Set())
}

test "a time keeps its offset" {
  event = parse_event(`{"at":"1970-01-01T01:00:00.250+01:00","terminal":"T1","event":"flushed"}`)
  expect event.at == Stamp { moment: Moment.epoch() + 250ms, offset: 60 }
}

test "words are split at any kind of space" {
  script = Script { id: "a", prompt: "total", text: " Total:\t20\u{a0}€ " }
  expect script.words() == ["Total:", "20", "€"]
}

test "a line that makes no sense is refused, with the reason" {
  queued = `"event":"queued","id":"a","prompt":"p",`
  expect complaint(queued + `"text":" "`) == "the text has no words"
  expect complaint(queued + `"text":"dos euros","important":{"amount":[2,3]}`)
    == "amount has word 3, but the text ends at word 2"
  expect complaint(queued + `"text":"dos euros","important":{"amount":[]}`)
    == `"important.*": needs the number of a word`
  expect complaint(`"event":"word","id":"a","number":0`) == `"number": must be at least 1`
  expect complaint(`"event":"started"`) == `"id": is needed`
  expect complaint(`"event":"started","id":""`) == `"id": can't be blank`
  expect complaint(`"event":"interupted","id":"a"`).starts_with(`"event": must be queued, started`)
  expect complaint(`"event":`) == "must be JSON, but has a syntax error at byte 53"
}

test "a time without an offset is refused" {
  expect parse_event(
    `{"at":"2027-01-05T09:00:00","terminal":"T1","event":"flushed"}`
  ) fails BadLine { reason: `"at": must be a time such as 2027-01-05T09:30:00.250+01:00` }
}
