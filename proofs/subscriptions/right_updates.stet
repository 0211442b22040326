// Why an update that's right by its ids is right by its topics.

part of subscriptions

proof fn commands_are_reported<Listener: Key + Copy + Owned, Topic: Key + Copy + Owned>(
  before: Subscriptions<Listener, Topic>,
  start: Planner<Listener, Topic>,
  after: Subscriptions<Listener, Topic>,
  commands: [Command<TopicId>],
  by_topic: [Command<Topic>],
) {
  spec whole = start.index

  require before.planner.index.is_part_of(whole) and after.planner.index.is_part_of(whole)
  require after.planner.session.follows(start.session, commands)
  require start.session.only_answers(before.planner.session)
    and after.planner.shares_subscriptions(commands)
  require are_same_commands(after.planner.index.catalog, by_topic, commands)

  claim after.has_issued(by_topic, before) and after.shares_subscriptions(by_topic)

  prove by_topic.size == commands.size and every i, command in by_topic {
    whole.catalog.id_of(command.topic) == commands[i].topic
      and whole.catalog.topic_of(commands[i].topic) == command.topic
      and commands[i].id == command.id
      and commands[i].action == command.action
  } by {
    prove after.planner.index.catalog.is_part_of(whole.catalog)
    parts_agree(after.planner.index.catalog, whole.catalog)
  }

  ids_stand_for_topics(before, whole)
  ids_stand_for_topics(after, whole)
  prove every topic: Topic {
    if after.unanswered(topic) is some(command) {
      before.unanswered(topic) == command or by_topic.has(command)
    }
  } by {
    if whole.catalog.id_of(topic) is some(topic_id)
        and after.planner.session.unanswered(topic_id) is some(sent)
        and commands.find(sent) is some(i) {
      prove by_topic[i].topic == topic
      prove after.unanswered(topic) == by_topic[i]
    }
  }
}

proof fn notices_stand_for_ids<Listener: Key + Copy + Owned, Topic: Key + Copy + Owned>(
  feeds: Subscriptions<Listener, Topic>,
  whole: CoverIndex<Topic>,
  notices: [Notice<Listener, TopicId>],
  by_topic: [Notice<Listener, Topic>],
) {
  require feeds.planner.index.is_part_of(whole)
    and are_same_notices(feeds.planner.index.catalog, by_topic, notices)
  claim by_topic.size == notices.size and every i, notice in by_topic {
    whole.catalog.id_of(notice.topic) == notices[i].topic
      and whole.catalog.topic_of(notices[i].topic) == notice.topic
      and notices[i].listener == notice.listener
      and notices[i].news == notice.news
  }
}

// For a call that changes no listener's topic.
proof fn notices_are_reported<Listener: Key + Copy + Owned, Topic: Key + Copy + Owned>(
  before: Subscriptions<Listener, Topic>,
  after: Subscriptions<Listener, Topic>,
  notices: [Notice<Listener, TopicId>],
  by_topic: [Notice<Listener, Topic>],
) {
  spec whole = before.planner.index

  require after.planner.index.is_part_of(whole)
    and are_same_notices(after.planner.index.catalog, by_topic, notices)
  require after.planner.audience.follows(before.planner.audience, notices)
  require audience.names_each_once(notices)

  claim after.has_told(by_topic, before) and audience.names_each_once(by_topic)
  claim after.hides_no_gap(by_topic, before) and after.raises_no_false_alarm(by_topic, before)

  notices_stand_for_ids(after, whole, notices, by_topic)
  ids_stand_for_topics(before, whole)
  ids_stand_for_topics(after, whole)
  prove every listener: Listener { after.keeps_topic(before, listener) }
}

// For a call in which a listener joins or leaves.
proof fn first_notices_are_reported<Listener: Key + Copy + Owned, Topic: Key + Copy + Owned>(
  before: Subscriptions<Listener, Topic>,
  after: Subscriptions<Listener, Topic>,
  whole: CoverIndex<Topic>,
  notices: [Notice<Listener, TopicId>],
  by_topic: [Notice<Listener, Topic>],
) {
  require before.planner.index.is_part_of(whole) and after.planner.index.is_part_of(whole)
  require are_same_notices(after.planner.index.catalog, by_topic, notices)
  require after.planner.audience.follows_moves(before.planner.audience, notices)
  claim after.has_told(by_topic, before) and audience.names_each_once(by_topic)
  claim after.hides_no_gap(by_topic, before) and after.raises_no_false_alarm(by_topic, before)

  notices_stand_for_ids(after, whole, notices, by_topic)
  listeners_compare_alike(before, after, whole)
  ids_stand_for_topics(after, whole)
}

// What the planner goes by when it finds a message's recipients, in terms of topics.
proof fn feeds_are_carried<Listener: Key + Copy + Owned, Topic: Key + Copy + Owned>(
  feeds: Subscriptions<Listener, Topic>,
  about: Topic,
) {
  spec index = feeds.planner.index

  claim every listener: Listener {
    every topic: Topic {
      feeds.is_for(listener, topic, about)
        == (feeds.id_of(topic) is some(topic_id)
          and feeds.planner.audience.feed(listener) == topic_id
          and index.covers_message(topic_id, about)
          and feeds.planner.has_carrier(topic_id))
    }
  }

  claim every topic: Topic {
    if feeds.id_of(topic) is some(topic_id) {
      index.catalog.topic_of(topic_id) == topic
        and feeds.planner.carrier(topic_id)
          == if feeds.carrier(topic) is some(wide) { feeds.id_of(wide) } else { none }
        and (feeds.carrier(topic) is none) == (feeds.planner.carrier(topic_id) is none)
    }
  }

  ids_stand_for_topics(feeds, index)
  carriers_stand_for_topics(feeds, index)
}

proof fn loss_is_reported<Listener: Key + Copy + Owned, Topic: Key + Copy + Owned>(
  feeds: Subscriptions<Listener, Topic>,
  subscription: Topic,
  notices: [Notice<Listener, TopicId>],
  by_topic: [Notice<Listener, Topic>],
) {
  require are_same_notices(feeds.planner.index.catalog, by_topic, notices)
  require feeds.planner.are_notices_of_loss(notices, subscription)
  claim audience.names_each_once(by_topic) and every notice in by_topic {
    notice.news == :missed and feeds.is_live_under(notice.listener, notice.topic, subscription)
  }

  claim every listener: Listener {
    if feeds.topic_of(listener) is some(topic)
        and feeds.is_live_under(listener, topic, subscription) {
      by_topic.has(Notice { listener, topic, news: :missed })
    }
  }
}
