// The terms in which the coordinator's claims are written. They spell out their own numbers, so
// that a slip in one of the code's constants breaks a proof.
part of coordinator

pub spec fn is_on_record(ledger: Ledger, volunteer: Int, offer: Offer) -> Bool {
  sent = ledger.tests.get(Int(offer.id)) else return false
  Int(sent.volunteer) == volunteer and sent.draft == offer.draft
}

// Whether the volunteer is eligible for the draft, and available. They have to have checked in as
// free in the last 15 minutes, have no test under way, and have time for this one.
spec fn is_candidate(
  ledger: Ledger,
  contacts: [Contact],
  id: DraftId,
  volunteer: VolunteerId,
  now: Minute,
) -> Bool {
  contacts.get(Int(volunteer)) is some(:free(heard_at))
    and now - heard_at < 15
    and not is_busy(ledger, volunteer)
    and is_fresh_with_time(ledger, id, volunteer, now)
}

spec fn is_busy(ledger: Ledger, volunteer: VolunteerId) -> Bool {
  any sent in ledger.tests { sent.volunteer == volunteer and sent.status is :under_way }
}

// A draft's last fresh solver is used only when no other eligible volunteer has time for the test,
// whatever they're doing and whatever has been heard from them. If the puzzle has had all its
// tests, there may be others, but each of them is a last fresh solver too.
spec fn spares_last_solvers(
  ledger: Ledger,
  draft: DraftId,
  chosen: VolunteerId,
  now: Minute,
) -> Bool {
  every other: VolunteerId {
    if other != chosen and is_fresh_with_time(ledger, draft, other, now) {
      not strands_a_draft(ledger, draft, chosen, now)
        and (not empties_a_puzzle(ledger, draft, chosen, now)
          or empties_a_puzzle(ledger, draft, other, now))
    }
  }
}

// Someone who's reserved is only used for a draft's first test, and only if nobody who could be
// spared has hours for it within a week.
spec fn spares_reserves(ledger: Ledger, draft: DraftId, chosen: VolunteerId, now: Minute) -> Bool {
  not takes_a_reserve(ledger, draft, chosen, now)
    or (ledger.tests_in_hand(Int(draft)) == 0 and every other: VolunteerId {
      if could_stand_in(ledger, draft, other, now) { empties_a_puzzle(ledger, draft, other, now) }
    })
}

// A draft that has a test finished or under way never spoils the only fresh person who has hours
// for an untried draft. This doesn't depend on who counts as reserved.
spec fn spares_untried_drafts(
  ledger: Ledger,
  draft: DraftId,
  chosen: VolunteerId,
  now: Minute,
) -> Bool {
  ledger.tests_in_hand(Int(draft)) == 0 or every number, untried in ledger.hunt.drafts {
    if reveals(ledger.hunt, draft, Int(untried.puzzle))
        and ledger.tests_in_hand(number) == 0
        and not is_replaced(ledger.hunt, number, now)
        and ledger.could_test(Int(chosen), number, now) {
      any other in 0..ledger.hunt.volunteers.size {
        other != Int(chosen) and ledger.could_test(other, number, now)
      }
    }
  }
}

// Someone whom the draft prefers, and who's eligible and available, is only passed over in order to
// save them.
spec fn follows_list(
  ledger: Ledger,
  contacts: [Contact],
  draft: DraftId,
  chosen: VolunteerId,
  now: Minute,
) -> Bool {
  every other: VolunteerId {
    if is_candidate(ledger, contacts, draft, other, now) {
      is_fair_to_list(ledger, draft, chosen, other, now)
    }
  }
}

// The draft is ready and not replaced, and wants more tests than are finished or under way.
spec fn is_short_of_tests(ledger: Ledger, id: DraftId, now: Minute) -> Bool {
  draft = ledger.hunt.drafts.get(Int(id)) else return false
  draft.ready_at <= now
    and not is_replaced(ledger.hunt, Int(id), now)
    and ledger.tests_in_hand(Int(id)) < draft.tests_wanted
}

// The draft is untried, ready and not replaced, and its puzzle gives no other away.
spec fn is_owed_first_test(ledger: Ledger, id: DraftId, now: Minute) -> Bool {
  draft = ledger.hunt.drafts.get(Int(id)) else return false
  ledger.tests_in_hand(Int(id)) == 0
    and is_short_of_tests(ledger, id, now)
    and gives_nothing_away(ledger.hunt, draft.puzzle)
}

// A further test goes to nobody who's spare and available for a draft that's owed its first.
//
// This needs distinct revisions, which every hunt that's read from a file has, though the type Hunt
// doesn't say so. Two drafts with the same revision wouldn't replace each other, so both could be
// on offer. A test of one could then free a reserved solver for the other, after the round of first
// tests had passed it by.
spec fn puts_first_tests_first(
  ledger: Ledger,
  contacts: [Contact],
  draft: DraftId,
  chosen: VolunteerId,
  now: Minute,
) -> Bool {
  if has_distinct_revisions(ledger.hunt.drafts) and ledger.tests_in_hand(Int(draft)) > 0 {
    every owed: DraftId {
      if is_owed_first_test(ledger, owed, now)
          and is_candidate(ledger, contacts, owed, chosen, now) {
        not is_spare(ledger, owed, chosen, now)
      }
    }
  } else {
    true
  }
}

spec fn is_fair_pick(
  ledger: Ledger,
  contacts: [Contact],
  draft: DraftId,
  chosen: VolunteerId,
  now: Minute,
) -> Bool {
  is_short_of_tests(ledger, draft, now)
    and is_candidate(ledger, contacts, draft, chosen, now)
    and spares_last_solvers(ledger, draft, chosen, now)
    and spares_reserves(ledger, draft, chosen, now)
    and spares_untried_drafts(ledger, draft, chosen, now)
    and follows_list(ledger, contacts, draft, chosen, now)
}

spec fn has_no_stale_check_in(contacts: [Contact], now: Minute) -> Bool {
  every contact in contacts {
    if contact is :free(heard_at) { now - heard_at < 15 }
  }
}

spec fn is_overdue(contact: Contact, now: Minute) -> Bool {
  match contact {
    :out_of_touch => false
    :free(since) => now - since >= 15
    :offered(_, since) | :working(_, since) => now - since >= 30
  }
}

spec fn after_silence(sent: Test, contacts: [Contact], now: Minute) -> Test {
  contact = contacts.get(Int(sent.volunteer)) else return sent
  if sent.status is :under_way and is_overdue(contact, now) {
    Test { ..sent, status: :lapsed }
  } else {
    sent
  }
}

// The draft isn't ready, is replaced, has enough tests finished or under way, or could only go to
// people who are being saved.
spec fn Coordinator.is_served(self, id: DraftId, now: Minute) -> Bool {
  not is_short_of_tests(@ledger, id, now) or every other: VolunteerId {
    if is_candidate(@ledger, @contacts.items, id, other, now) {
      not is_spare(@ledger, id, other, now)
    }
  }
}

// What the round of first tests leaves true of each draft, and later offers keep. It asks nothing
// of a hunt without distinct revisions, for the reason that `puts_first_tests_first` gives.
spec fn Coordinator.is_served_if_owed(self, id: DraftId, now: Minute) -> Bool {
  not has_distinct_revisions(@ledger.hunt.drafts)
    or not is_owed_first_test(@ledger, id, now)
    or @is_served(id, now)
}

// A draft that was offered its first test needn't be asked again after each offer that follows.
// With distinct revisions, those offers are all of other puzzles, and so make nobody spare for it.
proof fn stays_served(
  before: Coordinator,
  after: Coordinator,
  draft: DraftId,
  volunteer: VolunteerId,
  owed: DraftId,
  now: Minute,
) {
  require after.ledger.hunt == before.ledger.hunt and is_short_of_tests(before.ledger, draft, now)
  require after.ledger.tests
    == before.ledger.tests + [Test { draft, volunteer, sent_at: now, status: :under_way }]
  require after.has_only_made_offers(before.contacts.items, now)
  claim if before.is_served_if_owed(owed, now) { after.is_served_if_owed(owed, now) }

  if has_distinct_revisions(after.ledger.hunt.drafts)
      and is_owed_first_test(after.ledger, owed, now) {
    prove is_owed_first_test(before.ledger, owed, now)
    prove every other: VolunteerId {
      if is_candidate(after.ledger, after.contacts.items, owed, other, now)
          and is_spare(after.ledger, owed, other, now) {
        is_candidate(before.ledger, before.contacts.items, owed, other, now)
          and is_spare(before.ledger, owed, other, now)
      }
    } by {
      choice.nobody_becomes_spare(before.ledger, after.ledger, owed, other, now)
    }
  }
}

// The list has every draft that's short of tests.
spec fn Coordinator.lists_short_drafts(self, drafts: [DraftId], now: Minute) -> Bool {
  every id: DraftId { drafts.has(id) or not is_short_of_tests(@ledger, id, now) }
}

spec fn Coordinator.has_only_added_tests(self, before: [Test]) -> Bool {
  before.is_prefix_of(@ledger.tests)
    and every at in before.size..@ledger.tests.size { @ledger.tests[at].status is :under_way }
}

spec fn Coordinator.has_only_made_offers(self, before: [Contact], now: Minute) -> Bool {
  @contacts.items.size == before.size
    and every at, contact in @contacts.items { is_kept_or_offered(before[at], contact, now) }
}

spec fn is_kept_or_offered(was: Contact, contact: Contact, now: Minute) -> Bool {
  contact == was or (was is :free(_) and contact is :offered(_, first_sent) and first_sent == now)
}
