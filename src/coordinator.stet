// The rules that the coordinator follows: offer tests, take them back from silent devices, and
// record how they end.
part coordinator_terms

import ./calendar { Minute }
import ./choice {
  could_stand_in, empties_a_puzzle, is_fair_to_list, is_fresh_with_time, is_spare, strands_a_draft,
  takes_a_reserve,
}
import ./hunt {
  DraftId, Hunt, VolunteerId, ends_untold, gives_nothing_away, has_distinct_revisions, has_time,
  is_replaced, reveals,
}
import ./ledger { Ledger, Test, TestId }
import ./protocol { Offer, ToCoordinator, ToDevice, repeat_interval }
import ./roster { Duty, Roster }

// A test lapses after this many minutes with no word of it.
const patience = 30

// An offer to a silent device wastes its volunteer, so a check-in only counts for this many
// minutes.
const check_in_lifetime = 15

// What the coordinator believes of a device.
type Contact =
  | out_of_touch
  | free(heard_at: Minute)
  | offered(Offer, first_sent: Minute)
  | working(TestId, heard_at: Minute)

fn Contact.test_id(self) -> TestId? {
  match self {
    :offered(offer, _) => offer.id
    :working(id, _) => id
    :out_of_touch | :free(_) => none
  }
}

pub type Coordinator {
  pub readonly ledger: Ledger,
  contacts: SideTable<VolunteerId, Contact>,
  draft_order: List<DraftId>,
  roster: Roster = Roster {},
}
  claim @roster.matches(@ledger.hunt)
  claim @contacts.items.size == @ledger.hunt.volunteers.size
  claim every draft: DraftId {
    if Int(draft) < @ledger.hunt.drafts.size { @draft_order.has(draft) }
  }

  // An offer is in the ledger before it can be sent, and its test fits in the volunteer's hours and
  // is due by the minute that they're told its answer.
  claim every volunteer, contact in @contacts.items {
    if contact is :offered(offer, first_sent) {
      is_on_record(@ledger, volunteer, offer)
        and has_time(@ledger.hunt, volunteer, first_sent, offer.due)
        and ends_untold(@ledger.hunt, volunteer, Int(offer.draft), offer.due)
    }
  }

  // The tests that are under way are the ones that the contacts name, so nobody has two.
  claim every volunteer, contact in @contacts.items {
    if contact.test_id() is some(id) {
      @ledger.tests.get(Int(id)) is some(sent)
        and Int(sent.volunteer) == volunteer
        and sent.status is :under_way
    }
  }
  claim every at, sent in @ledger.tests {
    @contacts.items.get(Int(sent.volunteer)) is some(contact)
      and (sent.status is not :under_way or (contact.test_id() is some(id) and Int(id) == at))
  }

// The coordinator never has two tests under way for one volunteer.
pub proof fn one_test_at_a_time(coordinator: Coordinator) {
  claim every first, one in coordinator.ledger.tests {
    every second, other in coordinator.ledger.tests {
      if one.status is :under_way
          and other.status is :under_way
          and one.volunteer == other.volunteer {
        first == second
      }
    }
  }
}

pub fn Coordinator.new(take hunt: Hunt) -> Coordinator {
  Coordinator {
    contacts: SideTable.filled(hunt.volunteers, Contact.out_of_touch),
    draft_order: hunt.drafts_before_their_spoilers(),
    ledger: Ledger(hunt),
  }
}

// Handles a device's message, and returns the reply, if there is one.
pub fn Coordinator.receive(
  edit self,
  from: VolunteerId,
  message: ToCoordinator,
  now: Minute,
) -> ToDevice? {
  claim @ledger.tests.size == old @ledger.tests.size and @ledger.hunt == old @ledger.hunt
  claim every at, was in old @ledger.tests {
    @ledger.tests[at] == Test { ..was, status: @ledger.tests[at].status }
  }

  // A test becomes finished exactly when its own device first says so, and then stays finished.
  claim every at, was in old @ledger.tests {
    (@ledger.tests[at].status is :finished)
      == (was.status is :finished
        or (message is :ended(id, :finished)
          and Int(id) == at
          and was.volunteer == from
          and was.status is not :handed_back))
  }

  // Likewise for one that's handed back.
  claim every at, was in old @ledger.tests {
    (@ledger.tests[at].status is :handed_back)
      == (was.status is :handed_back
        or (message is :ended(id, :handed_back)
          and Int(id) == at
          and was.volunteer == from
          and was.status is not :finished))
  }

  // A result always gets a receipt, and only once its test has ended.
  claim if message is :ended(id, _) and @was_sent(id, from) {
    result == :receipt(id) and @ledger.tests[id].status is :finished | :handed_back
  } else {
    result is none
  }

  // A device is believed to be free when it says so and has no test. Only word of a test keeps that
  // test alive, and no message speaks for another device.
  claim if message is :free and not is_busy(old @ledger, from) { @contacts[from] == :free(now) }
  claim every at, contact in @contacts.items {
    contact == (old @contacts.items)[at]
      or (at == Int(from) and match message {
        :free => contact == :free(now)
        :working(id) => contact == :working(id, now)
        :ended(id, _) => contact is :out_of_touch and (old @contacts.items)[at].test_id() == id
      })
  }

  match message {
    :free => if @contacts[from].test_id() is none { @contacts[from] = :free(now) }
    :working(id) => if @was_sent(id, from) { @renew(id, from, now) }
    :ended(id, outcome) => if @was_sent(id, from) {
      @ledger.update(id, match outcome {
        :finished => :finished
        :handed_back => :handed_back
      })

      if @contacts[from].test_id() == id { @contacts[from] = :out_of_touch }
      return :receipt(id)
    }
  }

  none
}

fn Coordinator.was_sent(self, id: TestId, volunteer: VolunteerId) -> Bool {
  @ledger.tests.get(Int(id))?.volunteer == volunteer
}

// Keeps a test from lapsing, or takes up one that has, unless the volunteer is busy with another.
fn Coordinator.renew(edit self, id: TestId, volunteer: VolunteerId, now: Minute) {
  proved require @was_sent(id, volunteer)

  if @contacts[volunteer].test_id() is some(current) and current != id { return }
  @ledger.update(id, :under_way)
  if @ledger.tests[id].status is :under_way { @contacts[volunteer] = :working(id, now) }
}

// Call this once a minute. It returns the offers to send, both new and repeated.
pub fn Coordinator.tick(edit self, now: Minute) -> List<(VolunteerId, Offer)> {
  claim every (volunteer, offer) in result { is_on_record(@ledger, Int(volunteer), offer) }

  // Nobody is asked for a minute outside their hours, even by an offer that's repeated.
  claim every (volunteer, offer) in result {
    now < offer.due and has_time(@ledger.hunt, Int(volunteer), now, offer.due)
  }

  // Nor for one after they're told the answer. So from that minute, they aren't offered the puzzle.
  claim every (volunteer, offer) in result {
    ends_untold(@ledger.hunt, Int(volunteer), Int(offer.draft), offer.due)
  }

  // Each new test is judged by the ledger just before it, and the check-ins that the minute began
  // with.
  claim before Ledger.open(ledger, draft, chosen, opened_at) {
    opened_at == now and is_fair_pick(ledger, old @contacts.items, draft, chosen, now)
  }

  // Nobody gets a further test while they could give another draft its first.
  claim before Ledger.open(ledger, draft, chosen, _) {
    puts_first_tests_first(ledger, old @contacts.items, draft, chosen, now)
  }

  // A test lapses exactly when there has been no word of it for 30 minutes.
  claim every at, was in old @ledger.tests {
    @ledger.tests.get(at) == after_silence(was, old @contacts.items, now)
  }

  // No check-in is forgotten early, no silence starts over, and a new offer's starts now.
  claim every at, was in old @contacts.items {
    @contacts.items.get(at) is some(contact)
      and if is_overdue(was, now) {
        contact is :out_of_touch
      } else {
        is_kept_or_offered(was, contact, now)
      }
  }

  // So that work which lapsed or was handed back goes to someone else, no draft is left short of
  // tests while someone who can be spared could take one.
  claim every draft: DraftId { @is_served(draft, now) }

  // Only a device's report can change what counts as finished.
  claim @ledger.finished.items == old @ledger.finished.items and @ledger.hunt == old @ledger.hunt
  claim every at, sent in @ledger.tests { at < old @ledger.tests.size or sent.status is :under_way }

  for number in 0..@contacts.items.size { @notice_silence(VolunteerId(number), now) }

  if not @roster.covers(now) { @roster = Roster(@ledger.hunt, now) }
  @assign_tests(now)
  @offers_to_send(now)
}

fn Coordinator.notice_silence(edit self, volunteer: VolunteerId, now: Minute) {
  is_silent = match @contacts[volunteer] {
    :out_of_touch => false
    :free(since) => now - since >= check_in_lifetime
    :offered(_, since) | :working(_, since) => now - since >= patience
  }

  if not is_silent { return }
  if @contacts[volunteer].test_id() is some(id) { @ledger.update(id, :lapsed) }
  @contacts[volunteer] = :out_of_touch
}

// Gives out this minute's tests, in rounds. It begins with one round of first tests, so that no
// draft's further tests take someone whom an untried draft needs. The rounds after that offer all
// the tests that are still wanted, and repeat until nobody spare is available for any of them.
fn Coordinator.assign_tests(edit self, now: Minute) {
  proved require has_no_stale_check_in(@contacts.items, now) and @roster.covers(now)
  claim before Ledger.open(ledger, draft, chosen, opened_at) {
    opened_at == now
      and is_fair_pick(ledger, old @contacts.items, draft, chosen, now)
      and puts_first_tests_first(ledger, old @contacts.items, draft, chosen, now)
  }

  claim every draft: DraftId { @is_served(draft, now) }
  claim @has_only_added_tests(old @ledger.tests)
  claim @has_only_made_offers(old @contacts.items, now)

  // Most drafts want nobody, so they're left out once, and not in each round.
  drafts = @draft_order.filter(draft => @wants_solver(draft, now))
  @offer_first_tests(drafts, now)
  loop {
    invariant @has_only_made_offers(old @contacts.items, now)

    // So an earlier check-in doesn't make a candidate of someone who has had an offer since.
    prove every other: VolunteerId {
      if @contacts.items.get(Int(other)) is some(:offered(_, _)) { is_busy(@ledger, other) }
    }

    if not @offer_wanted_tests(drafts, now) { return }

    // A draft's first test can free people who were reserved, for a draft that came before it.
    if not drafts.any(draft => @has_spare_solver(draft, now)) {
      prove every draft in drafts { @is_served(draft, now) }
      return
    }
  }
}

// The first round offers one test of each untried draft that gives nothing away. A spoiler's first
// test isn't among these, since it would use up people whom its puzzles still need.
fn Coordinator.offer_first_tests(edit self, drafts: [DraftId], now: Minute) {
  proved require has_no_stale_check_in(@contacts.items, now) and @roster.covers(now)
  proved require @lists_short_drafts(drafts, now)
  claim before Ledger.open(ledger, draft, chosen, opened_at) {
    opened_at == now
      and is_fair_pick(ledger, old @contacts.items, draft, chosen, now)
      and ledger.tests_in_hand(Int(draft)) == 0
  }

  claim @lists_short_drafts(drafts, now) and every owed: DraftId { @is_served_if_owed(owed, now) }
  claim @has_only_added_tests(old @ledger.tests)
  claim @has_only_made_offers(old @contacts.items, now)

  for at, draft in drafts {
    invariant @has_only_made_offers(old @contacts.items, now)
    invariant @has_only_added_tests(old @ledger.tests)
    invariant @lists_short_drafts(drafts, now)
    invariant every earlier in drafts[..at] { @is_served_if_owed(earlier, now) }

    if @is_owed_first_test(draft, now) { _ = @offer_one_test(draft, now) }
  }
}

fn Coordinator.is_owed_first_test(self, id: DraftId, now: Minute) -> Bool {
  claim result == is_owed_first_test(@ledger, id, now)

  not @ledger.is_tried(id)
    and @wants_solver(id, now)
    and @ledger.hunt.gives_nothing_away(@ledger.hunt.drafts[id].puzzle)
}

// A later round goes through the drafts once, and offers each one's tests until it has enough or
// has to wait. Returns whether it gave out any.
fn Coordinator.offer_wanted_tests(edit self, drafts: [DraftId], now: Minute) -> Bool {
  proved require has_no_stale_check_in(@contacts.items, now) and @roster.covers(now)
  proved require @lists_short_drafts(drafts, now)
    and every owed: DraftId { @is_served_if_owed(owed, now) }
  claim before Ledger.open(ledger, draft, chosen, opened_at) {
    opened_at == now
      and is_fair_pick(ledger, old @contacts.items, draft, chosen, now)
      and puts_first_tests_first(ledger, old @contacts.items, draft, chosen, now)
      and (old @ledger.tests).is_prefix_of(ledger.tests)
  }

  claim @lists_short_drafts(drafts, now) and every owed: DraftId { @is_served_if_owed(owed, now) }
  claim result or every draft: DraftId { @is_served(draft, now) }
  claim @has_only_added_tests(old @ledger.tests)
  claim @has_only_made_offers(old @contacts.items, now)

  var has_offered = false
  for at, draft in drafts {
    while @wants_solver(draft, now) {
      invariant @has_only_made_offers(old @contacts.items, now)
      invariant @has_only_added_tests(old @ledger.tests)
      invariant @lists_short_drafts(drafts, now)
        and every owed: DraftId { @is_served_if_owed(owed, now) }
      invariant has_offered or every earlier in drafts[..at] { @is_served(earlier, now) }

      if not @offer_one_test(draft, now) { break }
      has_offered = true
    }
  }

  has_offered
}

// Offers a test of the draft to whoever is picked for it. Returns false if it has to wait.
// It's inline because every waiting draft comes here every minute, and a call adds up to 9%.
inline fn Coordinator.offer_one_test(edit self, draft: DraftId, now: Minute) -> Bool {
  proved require has_no_stale_check_in(@contacts.items, now) and @roster.covers(now)
  proved require is_short_of_tests(@ledger, draft, now)

  volunteer = @pick_solver(draft, now) else return false
  @offer(draft, volunteer, now)
  true
}

fn Coordinator.has_spare_solver(self, draft: DraftId, now: Minute) -> Bool {
  proved require has_no_stale_check_in(@contacts.items, now) and @roster.covers(now)
  claim result == not @is_served(draft, now)

  @wants_solver(draft, now)
    and @candidates(draft, now).any(volunteer => choice.can_spare(@ledger, draft, volunteer, now))
}

fn Coordinator.offer(edit self, draft: DraftId, volunteer: VolunteerId, now: Minute) {
  proved require is_candidate(@ledger, @contacts.items, draft, volunteer, now)
  proved require is_short_of_tests(@ledger, draft, now)
  claim every owed: DraftId {
    if (old self).is_served_if_owed(owed, now) { @is_served_if_owed(owed, now) }
  } by {
    stays_served(old self, self, draft, volunteer, owed, now)
  }

  due = @deadline(draft, volunteer, now)
  id = @ledger.open(draft, volunteer, now)
  @contacts[volunteer] = :offered(Offer { id, draft, due }, now)
}

fn Coordinator.wants_solver(self, id: DraftId, now: Minute) -> Bool {
  draft = @ledger.hunt.drafts[id]
  draft.ready_at <= now
    and @ledger.finished[id] + @ledger.under_way[id] < draft.tests_wanted
    and not @ledger.is_replaced(id, now)
}

fn Coordinator.pick_solver(self, draft: DraftId, now: Minute) -> VolunteerId? {
  proved require has_no_stale_check_in(@contacts.items, now) and @roster.covers(now)
  proved require is_short_of_tests(@ledger, draft, now)
  claim if result is some(chosen) { is_fair_pick(@ledger, @contacts.items, draft, chosen, now) }
  claim if result is none { @is_served(draft, now) }

  chosen = try choice.choose(@ledger, draft, @candidates(draft, now), now)
  proof choice.only_solver_is_reserved(@ledger, draft, chosen, now)
  chosen
}

// Those who are eligible for the draft, and available for as long as it takes.
fn Coordinator.candidates(self, id: DraftId, now: Minute) -> List<VolunteerId> {
  proved require has_no_stale_check_in(@contacts.items, now) and @roster.covers(now)
  claim every volunteer: VolunteerId {
    result.has(volunteer) == is_candidate(@ledger, @contacts.items, id, volunteer, now)
  }

  draft = @ledger.hunt.drafts[id]
  var found = List<VolunteerId>()
  for at, Duty { volunteer, ends_at } in @roster.duties {
    invariant every seen in @roster.duties[..at] {
      if now + draft.minutes <= seen.ends_at
          and is_candidate(@ledger, @contacts.items, id, seen.volunteer, now) {
        found.has(seen.volunteer)
      }
    }

    is_available = now + draft.minutes <= ends_at
      and @contacts[volunteer] is :free(_)
      and @ledger.would_end_untold(volunteer, id, now)
    if is_available and @ledger.is_fresh(volunteer, draft.puzzle, now) { found.push(volunteer) }
  }

  found
}

// When a test that's offered now is due. That allows some time for delivery, but never runs past
// the volunteer's hours, the end of the hunt or the minute that they're told its answer.
fn Coordinator.deadline(self, draft: DraftId, volunteer: VolunteerId, now: Minute) -> Minute {
  claim has_time(@ledger.hunt, Int(volunteer), now, result)
  claim ends_untold(@ledger.hunt, Int(volunteer), Int(draft), result)

  hunt = @ledger.hunt
  latest = min(now + patience + hunt.drafts[draft].minutes, hunt.end())
  limit = @ledger.told[hunt.drafts[draft].puzzle].fresh_until(volunteer, latest)
  calendar.available_until(hunt.volunteers[volunteer].hours, now, limit)
}

// Repeating an offer costs nothing, since the first copy has used up the volunteer already. It
// stops when the test is due, since their hours may end then, or they may be told the answer.
fn Coordinator.offers_to_send(self, now: Minute) -> List<(VolunteerId, Offer)> {
  claim every (volunteer, offer) in result { is_on_record(@ledger, Int(volunteer), offer) }
  claim every (volunteer, offer) in result {
    now < offer.due and has_time(@ledger.hunt, Int(volunteer), now, offer.due)
  }

  claim every (volunteer, offer) in result {
    ends_untold(@ledger.hunt, Int(volunteer), Int(offer.draft), offer.due)
  }

  var offers = List<(VolunteerId, Offer)>()
  for number, contact in @contacts.items {
    :offered(offer, first_sent) = contact else continue
    if first_sent <= now < offer.due and (now - first_sent) % repeat_interval == 0 {
      offers.push((VolunteerId(number), offer))
    }
  }

  offers
}
