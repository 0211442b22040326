// Decides what to tell the listeners, and which subscriptions to open and to close.
//
// Three parts record what's so:
// - The index (cover_index.stet) knows which of the topics in use cover which. Its catalog
//   (catalog.stet) gives each of them an id, which is all that the other parts know it by.
// - The session (session.stet) knows where each topic stands with the server.
// - The audience (audience.stet) knows what each listener wants, and what it was last told.
//
// Two more follow from those, and the planner keeps them in step:
// - The coverage (coverage.stet) knows which subscriptions are over each topic, and in what role.
//   Its holds (holds.stet) know which subscription each topic keeps open, and so which are surplus.
// - The carriers (carriers.stet) say through which subscription each topic gets its messages.
//
// After a change to some topics, the index gives the topics under them, which are all that it can
// affect. The coverage then says what each of those needs, without a search.
//
// This file and carriers.stet have the code that runs. The rules that it's proved to follow are in
// planner_rules.stet, and the other terms of its claims are in planner_invariants.stet.

part carriers, planner_invariants, planner_rules
part proofs/planner/locality, proofs/planner/right_carriers
part proofs/planner/right_coverage, proofs/planner/settling

import ./audience { Audience, Notice, Recipient, Status, names_each_once }
import ./catalog { TopicId }
import ./cover_index { CoverIndex }
import ./coverage { Coverage, Facts, Role }
import ./roster { Roster }
import ./session { Command, Phase, Session }

// What the app has to do after a call: send the commands, and then deliver the notices.
pub data Update<Listener, Topic> {
  commands: List<Command<Topic>> = [],
  notices: List<Notice<Listener, Topic>> = [],
}

// What a listener's coming or going has led to, before any command is made: its first notice if it
// came, and the topics that have become wanted, unwanted or unneeded.
pub data Move<Listener> { notices: List<Notice<Listener, TopicId>>, changed: Set<TopicId> }

// After a change to the session, call follow_up. After join or leave, call settle. None of those is
// pub, since an importer's release would then have to prove their conditions for its own test of
// covering.
pub data Planner<Listener: Key + Copy + Owned, Topic: Key + Copy + Owned> {
  index: CoverIndex<Topic>,
  session: Session,
  audience: Audience<Listener>,
  // Call refresh when a topic's facts may have changed.
  coverage: Coverage = Coverage.new(),
  // Each topic is in the group of its carrier.
  carriers: Roster<TopicId, TopicId> = Roster.new(),
}

// Dealing with a change.

// Gives a listener a topic, in place of any that it had. Returns none if it had this one already.
internal fn Planner.join(edit self, listener: Listener, topic: Topic) -> Move<Listener>? {
  proved require @is_at_rest()
  claim @index.catalog.id_of(topic) is some(topic_id)
    and @audience.topic_id_of(listener) == topic_id
  claim @audience.matches_except(old @audience, listener)
  claim if result is some(move) { @has_made(move, old self) } else { identical(self, old self) }

  topic_id = @add(topic)
  if @audience.topic_id_of(listener) == topic_id { return none }

  spec added = self
  proof adding_changes_nothing(old self, added)
  proof coverage_knows_confirmed(added)
  status = @status_of(topic_id)

  // A topic that nobody has needed may have no carrier, though it's covered. A listener that's live
  // at once can't wait for an answer to bring one, so its topic is given one before it joins.
  @update_carrier(topic_id, status)
  var changed = Set<TopicId>()
  notice = @audience.join(listener, topic_id, status, edit changed)
  proof joining_keeps_carriers(added, self, topic_id)
  proof effects_are_local(added, self, Set(), changed)
  proof coverage_is_local(added, self, changed)
  prove every other: Listener { @is_up_to_date(other) } by { prove added.is_up_to_date(other) }
  Move { notices: [notice], changed }
}

internal fn Planner.leave(edit self, listener: Listener) -> Move<Listener> {
  proved require @is_at_rest()
  claim @audience.topic_id_of(listener) is none
  claim @audience.matches_except(old @audience, listener) and @has_made(result, old self)

  var changed = Set<TopicId>()
  @audience.leave(listener, edit changed)
  proof effects_are_local(old self, self, Set(), changed)
  proof coverage_is_local(old self, self, changed)
  Move { notices: [], changed }
}

// Makes the notices and commands that are due, after a change in where these topics stand with the
// server.
internal fn Planner.follow_up(edit self, topic_ids: Set<TopicId>) -> Update<Listener, TopicId> {
  // Whatever is out of date is under these topics.
  proved require @is_ready_to_follow_up(topic_ids)

  // Afterward nothing is, and those that concern nobody are forgotten.
  claim @is_in_step() and @has_cleared(topic_ids, old self)

  // The update has each command that was made, and each change in a listener's status.
  claim @session.follows(old @session, result.commands)
  claim @audience.follows(old @audience, result.notices) and names_each_once(result.notices)

  // No command takes a feed from anybody, or asks for one that's served already.
  claim @keeps_statuses(old self) and @keeps_service(old self)
  claim @shares_subscriptions(result.commands)

  // Unless the change itself has put a carrier out of date, none is switched.
  claim if (old self).has_right_carriers() { @keeps_carriers(old self) }

  // No topic under a refused one is left with nothing to fall back on.
  claim every topic_id in topic_ids {
    if (old @session).seems_refused(topic_id) { @strands_none(topic_id, old @index) }
  }

  @refresh_all(topic_ids)
  proof coverage_knows_confirmed(self)
  spec refreshed = self
  refused = topic_ids.filter(topic_id => @session.seems_refused(topic_id))
  var changed = copy topic_ids
  notices = @announce(@index.covered_by_any(topic_ids), edit changed)
  proof effects_are_local(old self, self, topic_ids, changed)
  proof coverage_is_local(refreshed, self, changed)
  proof updating_mends_carriers(old self, self, topic_ids)
  Update { commands: @settle(changed, refused), notices }
}

// Makes the commands that are due, after a change in whether these topics are needed or in where
// they stand with the server. Only the topics that they cover can have lost a subscription to rely
// on, and only the subscriptions that cover one of those can have become surplus. `refused`
// has the topics that the server has just refused or revoked, or that have just timed out.
internal fn Planner.settle(
  edit self,
  changed: Set<TopicId>,
  refused: Set<TopicId> = Set(),
) -> List<Command<TopicId>> {
  // The listeners and the carriers are up to date, and any command that's due follows from these
  // topics' change.
  proved require @is_ready_to_settle(changed) and changed.has_all(refused)

  // Afterward nothing is out of date, and those that concern nobody are forgotten.
  claim @is_in_step() and @has_cleared(changed, old self)

  // The result has each command that was made.
  claim @session.follows(old @session, result)

  // None takes a feed from anybody, asks for one that's served already or switches a carrier.
  claim @keeps_statuses(old self) and @keeps_service(old self)
  claim @shares_subscriptions(result) and @keeps_carriers(old self)

  // No topic under a refused one is left with nothing to fall back on.
  claim every topic_id in refused { @strands_none(topic_id, old @index) }

  @refresh_all(changed)
  affected = @index.covered_by_any(changed)
  subscribes = @open_missing(affected, refused)
  proof coverage_knows_surplus(self)
  proof surplus_covers_affected(old self, self, changed, affected)
  unsubscribes = @close_surplus(@index.covering_any(affected, among: @coverage.surplus()))
  prove every topic_id: TopicId { not @is_surplus(topic_id) }
  prove every topic_id: TopicId {
    every refused_id in refused { not @is_stranded(topic_id, refused_id) }
  }

  spec settled = self
  @forget_unused(changed)
  prove every refused_id in refused { @strands_none(refused_id, settled.index) } by {
    forgetting_strands_none(settled, self, refused_id)
  }

  proof settling_keeps_carriers(old self, self)
  proof settling_keeps_listeners_up_to_date(old self, self, subscribes + unsubscribes)
  proof settling_shares_subscriptions(old self, self, subscribes + unsubscribes)
  subscribes + unsubscribes
}

// Telling the listeners.

// Brings these topics' listeners and carriers up to date, and returns the notices.
fn Planner.announce(
  edit self,
  topic_ids: Set<TopicId>,
  edit changed: Set<TopicId>,
) -> List<Notice<Listener, TopicId>> {
  proved require @indexes_all() and @index.has_all(topic_ids)
  proved require @knows_confirmed() and @audience.is_unanimous()
  claim @audience.follows(old @audience, result) and names_each_once(result)
  claim @audience.notes_changes(old @audience, old changed, changed)
  claim every listener: Listener {
    if @audience.topic_id_of(listener) is some(topic_id) {
      @audience.status(listener)
        == if topic_ids.has(topic_id) {
          (old self).due_status(topic_id)
        } else {
          (old @audience).status(listener)
        }
    }
  }

  claim every topic_id: TopicId {
    if topic_ids.has(topic_id) {
      @has_updated_carrier(topic_id, old self)
    } else {
      @carrier(topic_id) == (old self).carrier(topic_id)
    }
  }

  var notices = List<Notice<Listener, TopicId>>()
  for topic_id in topic_ids {
    invariant every other: TopicId {
      if topic_ids.has(other) and not _rest.has(other) {
        @has_updated_carrier(other, old self)
      } else {
        @carrier(other) == (old self).carrier(other)
      }
    }

    invariant @audience.follows(old @audience, notices) and names_each_once(notices)
    invariant @audience.notes_changes(old @audience, old changed, changed)
    invariant every listener: Listener {
      if @audience.topic_id_of(listener) is some(other) {
        @audience.status(listener)
          == if topic_ids.has(other) and not _rest.has(other) {
            (old self).due_status(other)
          } else {
            (old @audience).status(listener)
          }
      }
    }

    status = @status_of(topic_id)
    @update_carrier(topic_id, status)
    notices.append(@audience.tell(topic_id, status, edit changed))
  }

  notices
}

// The status that a topic's listeners should have.
fn Planner.status_of(self, topic_id: TopicId) -> Status {
  proved require @knows_confirmed()
  claim result == @due_status(topic_id)

  if @coverage.find_confirmed(topic_id) is not none { return :live }
  if @session.seems_refused(topic_id) { :refused } else { :waiting }
}

// Opening and closing subscriptions.

// The widest go first, so that the topics which they cover need no subscription of their own.
fn Planner.open_missing(
  edit self,
  topic_ids: Set<TopicId>,
  refused: Set<TopicId>,
) -> List<Command<TopicId>> {
  proved require @indexes_all() and @index.has_all(topic_ids) and @has_right_coverage()
  claim @session.follows(old @session, result) and @only_settles(old self) and @has_right_coverage()
  claim every topic_id in topic_ids { not @is_due(topic_id, refused) }

  var commands = List<Command<TopicId>>()
  ordered = @index.widest_first(topic_ids)
  for at, topic_id in ordered {
    invariant @session.follows(old @session, commands) and @only_settles(old self)
    invariant @has_right_coverage()
    invariant every done in ordered[..at] { not @is_due(done, refused) }

    if @should_open(topic_id)
        or refused.any(refused_id => @should_stop_waiting(topic_id, refused_id)) {
      commands.push(@open(topic_id))
    }
  }

  commands
}

fn Planner.should_open(self, topic_id: TopicId) -> Bool {
  proved require @indexes_all() and @has_right_coverage()
  claim result == @is_missing(topic_id)

  proof coverage_knows_roles(self, topic_id)
  @audience.is_wanted(topic_id)
    and @session.can_subscribe(topic_id)
    and not @coverage.has(topic_id, :serving)
    and not @coverage.has(topic_id, :opening)
}

fn Planner.should_stop_waiting(self, topic_id: TopicId, refused_id: TopicId) -> Bool {
  proved require @indexes_all() and @has_right_coverage()
  claim result == @is_stranded(topic_id, refused_id)

  proof coverage_knows_roles(self, topic_id)
  @audience.is_wanted(topic_id)
    and @session.can_subscribe(topic_id)
    and @index.covers(refused_id, topic_id)
    and not @coverage.has(topic_id, :serving)
    and not @has_narrower_opening(topic_id, than: refused_id)
}

// Whether a subscription that's strictly narrower than the refused one is opening over a topic.
fn Planner.has_narrower_opening(self, topic_id: TopicId, than: TopicId) -> Bool {
  proved require @index.has(than)

  opening = @coverage.find(topic_id, :opening) else return false

  // Either set can be huge, as when thousands of lists share a symbol. An intersection only goes
  // over the smaller one, where a test of each that's opening would go over them all.
  under_refused = opening.intersection(@index.covered_by(than))
  under_refused.any(wide => not @index.covers(wide, than))
}

fn Planner.open(edit self, topic_id: TopicId) -> Command<TopicId> {
  proved require @indexes_all()
    and @audience.is_wanted(topic_id)
    and @session.can_subscribe(topic_id)
  proved require not @is_served(topic_id) and @has_right_coverage()
  claim @session.follows(old @session, [result]) and @only_settles(old self)
  claim @session.is_opening(topic_id) and @has_right_coverage()

  command = @session.subscribe(topic_id)
  @refresh(topic_id)
  proof refreshing_mends_coverage(old self, self, topic_id)
  command
}

// The widest go first, so that of two that would do, the one with less traffic is kept.
fn Planner.close_surplus(edit self, topic_ids: Set<TopicId>) -> List<Command<TopicId>> {
  proved require @indexes_all() and @index.has_all(topic_ids) and @has_right_coverage()
  claim @session.follows(old @session, result) and @only_settles(old self) and @has_right_coverage()
  claim every topic_id in topic_ids { not @is_surplus(topic_id) }

  var commands = List<Command<TopicId>>()
  ordered = @index.widest_first(topic_ids)
  for at, topic_id in ordered {
    invariant @session.follows(old @session, commands) and @only_settles(old self)
    invariant @has_right_coverage()
    invariant every done in ordered[..at] { not @is_surplus(done) }

    proof coverage_knows_surplus(self)
    if @coverage.surplus().has(topic_id) { commands.push(@close(topic_id)) }
  }

  commands
}

fn Planner.close(edit self, topic_id: TopicId) -> Command<TopicId> {
  proved require @indexes_all() and @is_surplus(topic_id) and @has_right_coverage()
  claim @session.follows(old @session, [result]) and @only_settles(old self)
  claim not @is_surplus(topic_id) and @has_right_coverage()

  command = @session.unsubscribe(topic_id)
  @refresh(topic_id)
  proof closing_only_settles(old self, self, topic_id)
  proof refreshing_mends_coverage(old self, self, topic_id)
  command
}

// Keeping the index and the coverage in step.

// Forgets the refusals that concern nobody, and then the topics.
fn Planner.forget_unused(edit self, topic_ids: Set<TopicId>) {
  proved require @indexes_all() and @has_right_coverage()
  claim @session.follows(old @session, []) and @only_settles(old self)
  claim every topic_id in topic_ids { not @is_left_over(topic_id) }
  claim @only_forgets(old self) and @only_forgets_carriers(old self) and @has_right_coverage()

  for topic_id in topic_ids {
    invariant @only_forgets(old self)
    invariant every done in topic_ids { _rest.has(done) or not @is_left_over(done) }
    invariant @only_forgets_carriers(old self) and @has_right_coverage()

    spec before = self
    if @audience.is_wanted(topic_id) { continue }
    if @session.is_refused(topic_id) { @session.forget_refusal(topic_id) }
    proof refreshing_mends_coverage(before, self, topic_id)
    if @session.is_closed(topic_id) and not @audience.is_needed(topic_id) { @remove(topic_id) }
  }

  proof forgetting_only_settles(old self, self)
}

// Puts a topic in use, unless it is already, and returns its id.
fn Planner.add(edit self, topic: Topic) -> TopicId {
  proved require @has_right_coverage()
  claim @index.catalog.id_of(topic) == result and (old @index).is_part_of(@index)
  claim every other: TopicId {
    @index.has(other) == (other == result or (old @index).has(other))
  }

  claim @has_right_coverage() and if (old @index).has(result) { identical(self, old self) }

  topic_id = @index.add(topic)
  @coverage.add(@index, topic_id)
  topic_id
}

fn Planner.remove(edit self, topic_id: TopicId) {
  proved require @has_right_coverage()
    and @session.is_closed(topic_id)
    and not @audience.is_needed(topic_id)
  claim @index.is_part_of(old @index) and @has_right_coverage()
  claim every other: TopicId {
    @index.has(other) == (other != topic_id and (old @index).has(other))
      and @carrier(other) == if other == topic_id { none } else { (old self).carrier(other) }
  }

  @index.remove(topic_id)
  @coverage.remove(topic_id)
  _ = @carriers.remove(topic_id)
  proof coverage.removing_keeps_match(old @coverage, @coverage, old @index, @index, topic_id)
}

fn Planner.refresh(edit self, topic_id: TopicId) {
  proved require @index.has(topic_id) and @coverage.matches(@index)

  @coverage.update(@index, topic_id, @facts_of(topic_id))
}

fn Planner.refresh_all(edit self, topic_ids: Set<TopicId>) {
  proved require @index.has_all(topic_ids) and @has_right_coverage_except(topic_ids)
  claim @has_right_coverage()

  for topic_id in topic_ids {
    invariant @coverage.matches(@index)
    invariant every other: TopicId { _rest.has(other) or @has_right_facts(other) }

    @refresh(topic_id)
  }
}

fn Planner.facts_of(self, topic_id: TopicId) -> Facts {
  Facts {
    role: role_of(
      @session.is_confirmed(topic_id),
      @session.is_opening(topic_id),
      @audience.is_wanted(topic_id),
    ),
    is_needed: @audience.is_needed(topic_id),
    can_close: @session.can_unsubscribe(topic_id),
  }
}

table role_of(is_confirmed: Bool, is_opening: Bool, is_wanted: Bool) -> Role? {
  true  | _    | true  => :serving
  true  | _    | false => :lingering
  false | true | true  => :opening
  false | _    | _     => none
}
