fn connected() -> Session<Text> {
  var session = Session<Text>.new()
  session.reset(is_connected: true)
  session
}

test "a subscription is confirmed from its answer until its unsubscribe is made" {
  var session = connected()
  opening = session.subscribe("a")
  expect session.unanswered("a") == opening and not session.is_confirmed("a")
  expect session.answer(opening.id, :accepted) == "a"
  expect session.unanswered("a") is none and session.is_confirmed("a")

  closing = session.unsubscribe("a")
  expect not session.is_confirmed("a") and not session.can_subscribe("a")
  expect session.answer(closing.id, :accepted) == "a"
  expect session.can_subscribe("a")
}

test "a refused subscribe can't be made again until the refusal is forgotten" {
  var session = connected()
  _ = session.answer(session.subscribe("a").id, :refused)
  expect session.is_refused("a") and not session.can_subscribe("a")
  session.forget_refusal("a")
  expect session.can_subscribe("a")
}

test "a refused unsubscribe leaves the subscription confirmed" {
  var session = connected()
  _ = session.answer(session.subscribe("a").id, :accepted)
  _ = session.answer(session.unsubscribe("a").id, :refused)
  expect session.is_confirmed("a") and not session.can_unsubscribe("a")
  session.forget_refusal("a")
  expect session.is_confirmed("a") and session.can_unsubscribe("a")
}

test "an answer from an earlier connection confirms nothing" {
  var session = connected()
  earlier = session.subscribe("a")
  session.reset(is_connected: true)
  later = session.subscribe("a")
  expect session.answer(earlier.id, :accepted) is none
  expect session.unanswered("a") == later and not session.is_confirmed("a")
}
