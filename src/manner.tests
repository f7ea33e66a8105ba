import ./rules_file

fn manner_of(lines: Str) -> Manner {
  home = rules_file.parse("device it\n{lines}")
  home.profiles.get("it")?.manner else panic("it has that device")
}

const states = "-1 0 2 2.5 27.9 28 30 32 77 79 80 on off closed locked unavailable"

// Returns the states that fulfill the order, with a ! after those that do so exactly.
fn fulfilling(lines: Str, order: Str) -> Text {
  (manner, target) = (manner_of(lines), Value.parse(order))
  states.words()
    .filter(state => manner.fulfills(Value.parse(state), target))
    .map(
      state => state + if manner.fulfills_exactly(Value.parse(state), target) { "!" } else { "" }
    )
    .join(" ")
}

test "without `confirms` or `stops within`, only an order's own value fulfills it" {
  order = each("0", "30", "on", "closed")
  expect fulfilling(each("", "moves gradually\npasses 2 before on"), order) == "{order}!"
}

test "a state that passes an order's test fulfills it, and exactly if the test is just that" {
  expect fulfilling("confirms closed as 0", "closed") == "0! closed!"
  expect fulfilling("confirms closed as 0", "0") == "0!"
  expect fulfilling("confirms lock as LOCKED", "lock") == "locked!"
  expect fulfilling("confirms on as above 77", "on") == "79 80 on!"
  expect fulfilling("confirms off as below 2", "off") == "-1 0 off!"
  expect fulfilling("confirms on as not off", "on").ends_with("80 on! closed locked")
}

test "a device may stop near any number that would be exact, but not near a limit" {
  expect fulfilling("stops within 2", "30") == "28 30! 32"
  expect fulfilling("stops within 2", "closed") == "closed!"
  expect fulfilling("stops within 2\nconfirms closed as 0", "closed") == "-1 0! 2 closed!"
  expect fulfilling("stops within 2\nconfirms 30 as 77", "30") == "28 30! 32 77! 79"
  expect fulfilling("stops within 2\nconfirms on as above 77", "on") == "79 80 on!"
  expect fulfilling("stops within 0.1", "27.8") == "27.9"
}

const terms: List<Text> = [
  "moves gradually",
  "stops within 0.1\nconfirms 30 as 77\nconfirms on as above 0",
  "moves gradually\nstops within 2\npasses 2 before closed\npasses locked before 79",
]

test "what's said of a span of values is true of each" {
  values = states.words().map(word => Value.parse(word))
  (manner, from) = (manner_of(each(terms)), Value.parse(each("-1", "30", "80", "off")))
  state = each(values)
  for one in values {
    for other in values {
      span = Span.of(one).joined(Span.of(other))
      targets = values.filter(target => span.has(target))
      fulfilled = targets.map(target => manner.fulfills(state, target))
      expect manner.may_fulfill_any(state, span) or not fulfilled.has(true)
      expect not manner.fulfills_all(state, span) or not fulfilled.has(false)

      answered = targets.map(target => {
        manner.fulfills(state, target) or manner.is_on_the_way(from, state, target)
      })

      expect manner.may_answer_any(from, state, span) or not answered.has(true)
      expect not manner.answers_all(from, state, span) or not answered.has(false)
    }
  }
}
