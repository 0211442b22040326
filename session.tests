const fx = TopicId(0)

fn connected() -> Session {
  var session = Session.new()
  session.reset(is_connected: true)
  session
}

test "a subscription is confirmed from its answer until its unsubscribe is made" {
  var session = connected()
  opening = session.subscribe(fx)
  expect session.unanswered(fx) == opening and not session.is_confirmed(fx)
  expect session.answer(opening.id, :accepted) == fx
  expect session.unanswered(fx) is none and session.is_confirmed(fx)

  closing = session.unsubscribe(fx)
  expect not session.is_confirmed(fx) and not session.can_subscribe(fx)
  expect session.answer(closing.id, :accepted) == fx
  expect session.can_subscribe(fx)
}

test "a refused subscribe can't be made again until the refusal is forgotten" {
  var session = connected()
  _ = session.answer(session.subscribe(fx).id, :refused)
  expect session.is_refused(fx) and not session.can_subscribe(fx)
  session.forget_refusal(fx)
  expect session.can_subscribe(fx)
}

test "a refused unsubscribe leaves the subscription confirmed" {
  var session = connected()
  _ = session.answer(session.subscribe(fx).id, :accepted)
  _ = session.answer(session.unsubscribe(fx).id, :refused)
  expect session.is_confirmed(fx) and not session.can_unsubscribe(fx)
  session.forget_refusal(fx)
  expect session.is_confirmed(fx) and session.can_unsubscribe(fx)
}

test "an answer from an earlier connection confirms nothing" {
  var session = connected()
  earlier = session.subscribe(fx)
  session.reset(is_connected: true)
  later = session.subscribe(fx)
  expect session.answer(earlier.id, :accepted) is none
  expect session.unanswered(fx) == later and not session.is_confirmed(fx)
}
