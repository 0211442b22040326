// Why settling never asks for a topic that's served already.

part of planner

pub proof fn settling_shares_subscriptions<Listener: Key + Copy + Owned, Topic: Key + Copy + Owned>(
  before: Planner<Listener, Topic>,
  after: Planner<Listener, Topic>,
  commands: [Command<TopicId>],
) {
  require after.session.follows(before.session, commands)
    and identical(after.audience, before.audience)
  require after.keeps_statuses(before) and after.keeps_service(before)
  claim after.shares(commands)

  prove every topic: TopicId {
    if after.is_served(topic) { before.is_served(topic) }
  }
}
