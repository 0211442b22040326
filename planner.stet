// Decides what to tell the listeners, and which subscriptions to open and to close. Each rule looks
// only at a topic's neighbors in the index, so a change costs nothing for unrelated topics.

part by_topic, carriers
part proofs/planner/ids, proofs/planner/locality, proofs/planner/right_carriers
part proofs/planner/right_coverage, proofs/planner/settling

import ./audience { Audience, Notice, Recipient, Status, names_each_once }
import ./catalog { TopicId }
import ./cover_index { CoverIndex }
import ./coverage { Coverage, Facts, Role }
import ./roster { Roster }
import ./session { Command, Phase, Session }

// What the app has to do after a call: send the commands, and then deliver the notices.
pub data Update<Listener, Topic> {
  commands: List<Command<Topic>> = [],
  notices: List<Notice<Listener, Topic>> = [],
}

// After a change to the session, call follow_up. After one to the audience, call settle. Those two
// aren't pub, since an importer's release would then have to prove their conditions for its own
// test of covering.
pub data Planner<Listener: Key + Copy + Owned, Topic: Key + Copy + Owned> {
  index: CoverIndex<Topic>,
  session: Session,
  audience: Audience<Listener>,
  // What the three above mean for each topic. Call refresh when a topic's facts may have changed.
  coverage: Coverage = Coverage.new(),
  // The subscription whose copies go to each topic's listeners. See carriers.stet.
  carriers: Roster<TopicId, TopicId> = Roster.new(),
}

// Puts a topic in use, unless it is already, and returns its id.
internal fn Planner.add(edit self, topic: Topic) -> TopicId {
  proved require @has_right_coverage()
  claim @index.catalog.id_of(topic) == result and (old @index).is_part_of(@index)
  claim every other: TopicId {
    @index.has(other) == (other == result or (old @index).has(other))
  }

  claim @has_right_coverage() and if (old @index).has(result) { identical(self, old self) }

  id = @index.add(topic)
  @coverage.add(@index, id)
  id
}

fn Planner.refresh(edit self, topic: TopicId) {
  proved require @index.has(topic) and @coverage.matches(@index)

  @coverage.update(@index, topic, @facts_of(topic))
}

fn Planner.refresh_all(edit self, topics: Set<TopicId>) {
  proved require @index.has_all(topics) and @has_right_coverage_except(topics)
  claim @has_right_coverage()

  for topic in topics {
    invariant @coverage.matches(@index)
    invariant every other: TopicId { _rest.has(other) or @has_right_facts(other) }

    @refresh(topic)
  }
}

fn Planner.facts_of(self, topic: TopicId) -> Facts {
  Facts {
    role: role_of(@session.is_confirmed(topic), @session.is_opening(topic), @audience.wants(topic)),
    is_needed: @audience.needs(topic),
    can_close: @session.can_unsubscribe(topic),
  }
}

table role_of(is_confirmed: Bool, is_opening: Bool, is_wanted: Bool) -> Role? {
  true  | _    | true  => :serving
  true  | _    | false => :lingering
  false | true | true  => :opening
  false | _    | _     => none
}

// The status that a topic's listeners should have.
internal fn Planner.status_of(self, topic: TopicId) -> Status {
  proved require @knows_confirmed()
  claim result == @due_status(topic)

  if @coverage.find_confirmed(topic) is not none { return :live }
  if @session.seems_refused(topic) { :refused } else { :waiting }
}

// Makes the notices and commands that are due, after a change in where these topics stand with the
// server.
internal fn Planner.follow_up(edit self, topics: Set<TopicId>) -> Update<Listener, TopicId> {
  proved require @indexes_all() and @index.has_all(topics)
  proved require every listener: Listener {
    if @audience.topic_of(listener) is some(topic) and not @is_up_to_date(listener) {
      any wide in topics { @index.covers(wide, topic) }
    }
  }

  proved require @is_settled_except(topics) and @has_right_carriers_except(topics)
  proved require @has_right_coverage_except(topics) and @audience.is_unanimous()
  claim @has_right_coverage()
  claim @has_right_carriers() and if (old self).has_right_carriers() { @keeps_carriers(old self) }
  claim @session.follows(old @session, result.commands) and @is_settled()
  claim @audience.follows(old @audience, result.notices) and names_each_once(result.notices)
  claim @keeps_statuses(old self) and @has_cleared(topics, old self) and @keeps_service(old self)
  claim every listener: Listener { @is_up_to_date(listener) }
  claim every topic in topics {
    if (old @session).seems_refused(topic) { @strands_none(topic, old @index) }
  }

  claim @shares(result.commands)

  @refresh_all(topics)
  proof coverage_knows_confirmed(self)
  spec refreshed = self
  refused = topics.filter(topic => @session.seems_refused(topic))
  var changed = copy topics
  notices = @announce(@index.covered_by_any(topics), edit changed)
  proof effects_are_local(old self, self, topics, changed)
  proof coverage_is_local(refreshed, self, changed)
  proof updating_mends_carriers(old self, self, topics)
  spec announced = self
  commands = @settle(changed, refused)
  proof settling_shares_subscriptions(announced, self, commands)
  Update { commands, notices }
}

fn Planner.announce(
  edit self,
  topics: Set<TopicId>,
  edit changed: Set<TopicId>,
) -> List<Notice<Listener, TopicId>> {
  proved require @indexes_all() and @index.has_all(topics)
  proved require @knows_confirmed() and @audience.is_unanimous()
  claim @audience.follows(old @audience, result) and names_each_once(result)
  claim @audience.notes_changes(old @audience, old changed, changed)
  claim every listener: Listener {
    if @audience.topic_of(listener) is some(topic) {
      @audience.status(listener)
        == if topics.has(topic) {
          (old self).due_status(topic)
        } else {
          (old @audience).status(listener)
        }
    }
  }

  claim every topic: TopicId {
    if topics.has(topic) {
      @has_updated_carrier(topic, old self)
    } else {
      @carrier(topic) == (old self).carrier(topic)
    }
  }

  var notices = List<Notice<Listener, TopicId>>()
  for topic in topics {
    invariant every other: TopicId {
      if topics.has(other) and not _rest.has(other) {
        @has_updated_carrier(other, old self)
      } else {
        @carrier(other) == (old self).carrier(other)
      }
    }

    invariant @audience.follows(old @audience, notices) and names_each_once(notices)
    invariant @audience.notes_changes(old @audience, old changed, changed)
    invariant every listener: Listener {
      if @audience.topic_of(listener) is some(other) {
        @audience.status(listener)
          == if topics.has(other) and not _rest.has(other) {
            (old self).due_status(other)
          } else {
            (old @audience).status(listener)
          }
      }
    }

    status = @status_of(topic)
    @update_carrier(topic, status)
    notices.append(@audience.tell(topic, status, edit changed))
  }

  notices
}

// Makes the commands that are due, after a change in whether these topics are needed or in where
// they stand with the server. Only the topics that they cover can have lost a subscription to rely
// on, and only the subscriptions that cover one of those can have become surplus. `refused`
// has the topics that the server has just refused or revoked, or that have just timed out.
internal fn Planner.settle(
  edit self,
  changed: Set<TopicId>,
  refused: Set<TopicId> = Set(),
) -> List<Command<TopicId>> {
  proved require @indexes_all() and @index.has_all(changed) and @has_right_carriers()
  proved require @is_settled_except(changed) and every topic in refused { changed.has(topic) }
  proved require @has_right_coverage_except(changed)
  proved require every listener: Listener { @is_up_to_date(listener) }
  claim @has_right_coverage() and every listener: Listener { @is_up_to_date(listener) }
  claim @session.follows(old @session, result) and @keeps_statuses(old self) and @is_settled()
  claim @has_cleared(changed, old self) and @keeps_service(old self)
  claim every topic in refused { @strands_none(topic, old @index) }
  claim @has_right_carriers() and @keeps_carriers(old self)

  @refresh_all(changed)
  affected = @index.covered_by_any(changed)
  subscribes = @open_missing(affected, refused)
  proof coverage_knows_surplus(self)
  proof surplus_covers_affected(old self, self, changed, affected)
  unsubscribes = @close_surplus(@index.covering_any(affected, among: @coverage.surplus()))
  prove every topic: TopicId { not @is_surplus(topic) }
  prove every topic: TopicId {
    every lost in refused { not @is_stranded(topic, lost) }
  }

  spec settled = self
  @forget_unused(changed)
  prove every lost in refused { @strands_none(lost, settled.index) } by {
    forgetting_strands_none(settled, self, lost)
  }

  proof settling_keeps_carriers(old self, self)
  proof settling_keeps_listeners_up_to_date(old self, self, subscribes + unsubscribes)
  subscribes + unsubscribes
}

// The widest go first, so that the topics which they cover need no subscription of their own.
fn Planner.open_missing(
  edit self,
  topics: Set<TopicId>,
  refused: Set<TopicId>,
) -> List<Command<TopicId>> {
  proved require @indexes_all() and @index.has_all(topics) and @has_right_coverage()
  claim @session.follows(old @session, result) and @only_settles(old self) and @has_right_coverage()
  claim every topic in topics { not @is_due(topic, refused) }

  var commands = List<Command<TopicId>>()
  ordered = @index.widest_first(topics)
  for at, topic in ordered {
    invariant @session.follows(old @session, commands) and @only_settles(old self)
    invariant @has_right_coverage()
    invariant every done in ordered[..at] { not @is_due(done, refused) }

    if @should_open(topic) or refused.any(lost => @should_stop_waiting(topic, lost)) {
      commands.push(@open(topic))
    }
  }

  commands
}

fn Planner.open(edit self, topic: TopicId) -> Command<TopicId> {
  proved require @indexes_all() and @audience.wants(topic) and @session.can_subscribe(topic)
  proved require not @is_served(topic) and @has_right_coverage()
  claim @session.follows(old @session, [result]) and @only_settles(old self)
  claim @session.is_opening(topic) and @has_right_coverage()

  command = @session.subscribe(topic)
  @refresh(topic)
  proof refreshing_mends_coverage(old self, self, topic)
  command
}

// The widest go first, so that of two that would do, the one with less traffic is kept.
fn Planner.close_surplus(edit self, topics: Set<TopicId>) -> List<Command<TopicId>> {
  proved require @indexes_all() and @index.has_all(topics) and @has_right_coverage()
  claim @session.follows(old @session, result) and @only_settles(old self) and @has_right_coverage()
  claim every topic in topics { not @is_surplus(topic) }

  var commands = List<Command<TopicId>>()
  ordered = @index.widest_first(topics)
  for at, topic in ordered {
    invariant @session.follows(old @session, commands) and @only_settles(old self)
    invariant @has_right_coverage()
    invariant every done in ordered[..at] { not @is_surplus(done) }

    proof coverage_knows_surplus(self)
    if @coverage.surplus().has(topic) { commands.push(@close(topic)) }
  }

  commands
}

fn Planner.close(edit self, topic: TopicId) -> Command<TopicId> {
  proved require @indexes_all() and @is_surplus(topic) and @has_right_coverage()
  claim @session.follows(old @session, [result]) and @only_settles(old self)
  claim not @is_surplus(topic) and @has_right_coverage()

  command = @session.unsubscribe(topic)
  @refresh(topic)
  proof closing_only_settles(old self, self, topic)
  proof refreshing_mends_coverage(old self, self, topic)
  command
}

fn Planner.forget_unused(edit self, topics: Set<TopicId>) {
  proved require @indexes_all() and @has_right_coverage()
  claim @session.follows(old @session, []) and @only_settles(old self)
  claim every topic in topics { not @is_left_over(topic) }
  claim @only_forgets(old self) and @only_forgets_carriers(old self) and @has_right_coverage()

  for topic in topics {
    invariant @only_forgets(old self)
    invariant every done in topics { _rest.has(done) or not @is_left_over(done) }
    invariant @only_forgets_carriers(old self) and @has_right_coverage()

    spec before = self
    if @audience.wants(topic) { continue }
    if @session.is_refused(topic) { @session.forget_refusal(topic) }
    proof refreshing_mends_coverage(before, self, topic)
    if @session.is_closed(topic) and not @audience.needs(topic) { @remove(topic) }
  }

  proof forgetting_only_settles(old self, self)
}

fn Planner.remove(edit self, topic: TopicId) {
  proved require @has_right_coverage() and @session.is_closed(topic) and not @audience.needs(topic)
  claim @index.is_part_of(old @index) and @has_right_coverage()
  claim every other: TopicId {
    @index.has(other) == (other != topic and (old @index).has(other))
      and @carrier(other) == if other == topic { none } else { (old self).carrier(other) }
  }

  @index.remove(topic)
  @coverage.remove(topic)
  _ = @carriers.remove(topic)
  proof coverage.removing_keeps_match(old @coverage, @coverage, old @index, @index, topic)
}

fn Planner.should_open(self, topic: TopicId) -> Bool {
  proved require @indexes_all() and @has_right_coverage()
  claim result == @is_missing(topic)

  proof coverage_knows_roles(self, topic)
  @audience.wants(topic)
    and @session.can_subscribe(topic)
    and not @coverage.has(topic, :serving)
    and not @coverage.has(topic, :opening)
}

fn Planner.should_stop_waiting(self, topic: TopicId, refused: TopicId) -> Bool {
  proved require @indexes_all() and @has_right_coverage()
  claim result == @is_stranded(topic, refused)

  proof coverage_knows_roles(self, topic)
  @audience.wants(topic)
    and @session.can_subscribe(topic)
    and @index.covers(refused, topic)
    and not @coverage.has(topic, :serving)
    and not (@coverage.find(topic, :opening) is some(opening)
      and opening.intersection(@index.covered_by(refused))
        .any(wide => not @index.covers(wide, refused)))
}

// A topic under one that's refused only goes on waiting for a strictly narrower one. Otherwise two
// that were refused and asked for in turn would keep it waiting for ever.
pub spec fn Planner.can_fall_back_on(self, topic: TopicId, refused: TopicId) -> Bool {
  @can_rely_on(topic)
    and (@session.is_confirmed(topic)
      or (@index.covers(refused, topic) and not @index.covers(topic, refused)))
}

// A subscription that isn't wanted for its own sake is on its way out, and needs replacements.
spec fn Planner.can_rely_on(self, topic: TopicId) -> Bool {
  @audience.wants(topic) and (@session.is_confirmed(topic) or @session.is_opening(topic))
}

// A subscription that's wanted isn't given up for one that isn't, or it would be opened again.
spec fn Planner.can_replace(self, other: TopicId, topic: TopicId) -> Bool {
  other != topic
    and @session.is_confirmed(other)
    and (@audience.wants(other) or not @audience.wants(topic))
}

// Whether the index has every topic that a listener needs or that the server knows of.
pub spec fn Planner.indexes_all(self) -> Bool {
  every topic: TopicId {
    if @audience.needs(topic) or not @session.is_closed(topic) { @index.has(topic) }
  }
}

// Whether the coverage says just what follows from the index, the session and the audience.
pub spec fn Planner.has_right_coverage(self) -> Bool {
  opaque

  @coverage.matches(@index) and every topic: TopicId { @has_right_facts(topic) }
}

// The same, apart from these topics' facts.
pub spec fn Planner.has_right_coverage_except(self, changed: Set<TopicId>) -> Bool {
  opaque

  @coverage.matches(@index)
    and every topic: TopicId { changed.has(topic) or @has_right_facts(topic) }
}

spec fn Planner.has_right_facts(self, topic: TopicId) -> Bool {
  @coverage.facts_of(topic) == @facts_of(topic)
}

// Whether the coverage is right about the confirmed subscriptions, which no notice can change.
pub spec fn Planner.knows_confirmed(self) -> Bool {
  every wide: TopicId {
    every narrow: TopicId {
      @coverage.is_confirmed_over(wide, narrow)
        == (@session.is_confirmed(wide) and @index.covers(wide, narrow))
    }
  }
}

pub spec fn Planner.is_covered(self, topic: TopicId) -> Bool {
  any wide: TopicId { @session.is_confirmed(wide) and @index.covers(wide, topic) }
}

// Whether it's covered by a confirmed subscription that's wanted for its own sake.
pub spec fn Planner.is_served(self, topic: TopicId) -> Bool {
  any wide: TopicId {
    @session.is_confirmed(wide) and @audience.wants(wide) and @index.covers(wide, topic)
  }
}

// Whether none of these commands asks for a topic that's served.
pub spec fn Planner.shares(self, commands: [Command<TopicId>]) -> Bool {
  every command in commands {
    command.action == :unsubscribe or not @is_served(command.topic)
  }
}

pub spec fn Planner.due_status(self, topic: TopicId) -> Status {
  if @is_covered(topic) {
    :live
  } else if @session.seems_refused(topic) {
    :refused
  } else {
    :waiting
  }
}

pub spec fn Planner.is_missing(self, topic: TopicId) -> Bool {
  @audience.wants(topic)
    and @session.can_subscribe(topic)
    and not any wide: TopicId { @index.covers(wide, topic) and @can_rely_on(wide) }
}

// Whether a topic has to be asked for, given that these have just been refused.
spec fn Planner.is_due(self, topic: TopicId, refused: Set<TopicId>) -> Bool {
  @is_missing(topic) or any lost in refused { @is_stranded(topic, lost) }
}

// Whether a topic under a refused one has nothing to fall back on, and hasn't been asked for.
pub spec fn Planner.is_stranded(self, topic: TopicId, refused: TopicId) -> Bool {
  @audience.wants(topic)
    and @session.can_subscribe(topic)
    and @index.covers(refused, topic)
    and not any wide: TopicId {
      @index.covers(wide, topic) and @can_fall_back_on(wide, refused)
    }
}

// The refused topic may have been forgotten, so this takes an earlier index that still has it.
pub spec fn Planner.strands_none(self, refused: TopicId, index: CoverIndex<Topic>) -> Bool {
  opaque

  every topic: TopicId { not (Planner { ..self, index }).is_stranded(topic, refused) }
}

// A subscription is closed once each needed topic that it covers has a confirmed replacement.
pub spec fn Planner.is_surplus(self, topic: TopicId) -> Bool {
  @session.can_unsubscribe(topic) and every narrow: TopicId { not @depends_on(narrow, topic) }
}

pub spec fn Planner.depends_on(self, narrow: TopicId, topic: TopicId) -> Bool {
  @audience.needs(narrow)
    and @index.covers(topic, narrow)
    and not any other: TopicId { @index.covers(other, narrow) and @can_replace(other, topic) }
}

// Whether a refusal, or a place in the index, is being kept for a topic that concerns nobody.
pub spec fn Planner.is_left_over(self, topic: TopicId) -> Bool {
  (@session.is_refused(topic) and not @audience.wants(topic))
    or (@index.has(topic) and @session.is_closed(topic) and not @audience.needs(topic))
}

// Whether none of these topics is left over, and no other has become so since `before`.
spec fn Planner.has_cleared(self, topics: Set<TopicId>, before: Planner<Listener, Topic>) -> Bool {
  every topic: TopicId {
    if @is_left_over(topic) { before.is_left_over(topic) and not topics.has(topic) }
  }
}

pub spec fn Planner.is_up_to_date(self, listener: Listener) -> Bool {
  if @audience.topic_of(listener) is some(topic) {
    @audience.status(listener) == @due_status(topic)
  }
}

// Whether the planner is still sound, and nothing since `before` has changed whether a needed
// topic is covered, a wanted one is refused or an unwanted one is being opened.
pub spec fn Planner.keeps_statuses(self, before: Planner<Listener, Topic>) -> Bool {
  @indexes_all() and @index.is_part_of(before.index) and every topic: TopicId {
    (if @audience.needs(topic) { @is_covered(topic) == before.is_covered(topic) })
      and if @audience.wants(topic) {
        @session.is_refused(topic) == before.session.is_refused(topic)
      } else {
        @session.is_opening(topic) == before.session.is_opening(topic)
      }
  }
}

// Whether each wanted topic that was served `before` still is, and hasn't been asked for since.
pub spec fn Planner.keeps_service(self, before: Planner<Listener, Topic>) -> Bool {
  every topic: TopicId {
    if @audience.wants(topic) and before.is_served(topic) {
      @is_served(topic) and @session.is_opening(topic) == before.session.is_opening(topic)
    }
  }
}

// Whether no command is due.
pub spec fn Planner.is_settled(self) -> Bool {
  opaque

  every topic: TopicId { not @is_missing(topic) and not @is_surplus(topic) }
}

spec fn Planner.is_affected(self, topic: TopicId, changed: Set<TopicId>) -> Bool {
  @index.has(topic) and any wide in changed { @index.covers(wide, topic) }
}

spec fn Planner.covers_affected(self, topic: TopicId, changed: Set<TopicId>) -> Bool {
  any narrow: TopicId {
    @index.covers(topic, narrow) and @is_affected(narrow, changed)
  }
}

// Whether each command that's due is one that settling these topics will find.
pub spec fn Planner.is_settled_except(self, changed: Set<TopicId>) -> Bool {
  opaque

  (every topic: TopicId {
    if @is_missing(topic) { @is_affected(topic, changed) }
  })
    and every topic: TopicId {
      if @is_surplus(topic) { @covers_affected(topic, changed) }
    }
}

// Whether the statuses were kept, and no command has become due or topic left over since `before`.
spec fn Planner.only_settles(self, before: Planner<Listener, Topic>) -> Bool {
  @keeps_statuses(before)
    and @keeps_service(before)
    and (every topic: TopicId {
      if @is_missing(topic) { before.is_missing(topic) }
    })
    and (every topic: TopicId {
      every refused: TopicId {
        if @is_stranded(topic, refused) { before.is_stranded(topic, refused) }
      }
    })
    and (every topic: TopicId {
      if @is_surplus(topic) { before.is_surplus(topic) }
    })
    and every topic: TopicId {
      if @is_left_over(topic) { before.is_left_over(topic) }
    }
}

// Whether all that has gone since `before` is refusals and topics that concern nobody.
spec fn Planner.only_forgets(self, before: Planner<Listener, Topic>) -> Bool {
  @indexes_all()
    and @index.is_part_of(before.index)
    and @session.is_connected == before.session.is_connected
    and @session.next_id == before.session.next_id
    and every topic: TopicId {
      @session.phase(topic) == before.session.phase(topic)
        or (@session.is_closed(topic)
          and before.session.is_refused(topic)
          and not @audience.wants(topic))
    }
}

// Whether only these topics have changed since `before`.
pub spec fn Planner.differs_only_in(
  self,
  before: Planner<Listener, Topic>,
  changed: Set<TopicId>,
) -> Bool {
  opaque

  identical(@index, before.index)
    and @session.is_connected == before.session.is_connected
    and every topic: TopicId {
      changed.has(topic)
        or (@session.phase(topic) == before.session.phase(topic)
          and @audience.wants(topic) == before.audience.wants(topic)
          and @audience.needs(topic) == before.audience.needs(topic))
    }
}
