// The rules that each volunteer's device follows.
import ./calendar { Minute }
import ./ledger { TestId }
import ./protocol { Offer, Outcome, ToCoordinator, ToDevice, repeat_interval }

// How a test ended, and every offer that had reached the device by then.
pub spec data Ending { id: TestId, outcome: Outcome, seen: List<Offer> }

pub type Device {
  pub readonly current: Offer? = none,
  pub readonly newest: TestId? = none,  // the highest id of any offer that has arrived
  pub readonly unconfirmed: Map<TestId, Outcome> = Map(),
  last_sent: Minute? = none,  // none if there's news to send at once
  pub readonly received: ProofOnly<List<Offer>> = proof_only([]),
  pub readonly endings: ProofOnly<List<Ending>> = proof_only([]),
}
  // The volunteer only works on the newest test. A later offer may give away an earlier one, so
  // this is what makes it safe to count a result that comes late.
  claim if @current is some(offer) { @newest == offer.id }

  // A test that has ended can't be under way, so its outcome is never overwritten.
  claim every id, _ in @unconfirmed {
    @newest is some(newest) and id <= newest and @current?.id != id
  }

  // No test ends after a later one has arrived, and none ends twice.
  claim every offer in @received { @newest is some(newest) and offer.id <= newest }
  claim every ending in @endings {
    every offer in ending.seen { offer.id <= ending.id and @received.has(offer) }
  }
  claim every ending in @endings {
    @newest is some(newest) and ending.id <= newest and @current?.id != ending.id
  }
  claim @endings.all_distinct(ending => ending.id)

  claim if @current is some(offer) { @received.has(offer) }
  claim every ending in @endings {
    any offer in @received { offer.id == ending.id }
  }
  claim every id, outcome in @unconfirmed { @has_ended(id, outcome) }

pub spec fn Device.has_ended(self, id: TestId, outcome: Outcome) -> Bool {
  any ending in @endings { ending.id == id and ending.outcome == outcome }
}

pub fn Device.new() -> Device { Device {} }

pub fn Device.receive(edit self, message: ToDevice) {
  // Every offer is remembered, and none is started twice or after a later one.
  claim if message is :offer(offer) { @newest is some(newest) and newest >= offer.id }
  claim if old @newest is some(seen) {
    @newest is some(newest) and (newest > seen or (newest == seen and @current == old @current))
  }

  claim @current == old @current or (message is :offer(offer) and @current == offer)

  // An outcome is kept until its receipt comes.
  claim every id, outcome in old @unconfirmed {
    message == :receipt(id) or @unconfirmed.get(id) == outcome
  }

  claim @received == if message is :offer(offer) { old @received + [offer] } else { old @received }
  claim (old @endings).is_prefix_of(@endings)
  claim every ending in @endings[(old @endings).size..] {
    ending.outcome is :handed_back and @unconfirmed.has(ending.id)
  }

  match message {
    :offer(offer) => {
      is_stale = @newest is some(newest) and offer.id <= newest
      if not is_stale {
        @end_test(:handed_back)
        @current = offer
        @newest = offer.id
        @last_sent = none
      }

      @received = proof_only(@received + [offer])
    }
    :receipt(id) => _ = @unconfirmed.swap_remove(id)
  }
}

// Ends the current test, if there is one.
pub fn Device.end_test(edit self, outcome: Outcome) {
  claim @current is none and @newest == old @newest
  claim if old @current is some(offer) { @unconfirmed.get(offer.id) == outcome }
  claim every id, earlier in old @unconfirmed { @unconfirmed.get(id) == earlier }
  claim @endings
    == if old @current is some(offer) {
      old @endings + [Ending { id: offer.id, outcome, seen: @received }]
    } else {
      old @endings
    }

  offer = @current.take() else return
  @endings = proof_only(@endings + [Ending { id: offer.id, outcome, seen: @received }])
  @unconfirmed[offer.id] = outcome
  @last_sent = none
}

// Hands back a test that's overdue, and returns the messages to send this minute.
pub fn Device.tick(edit self, now: Minute) -> List<ToCoordinator> {
  claim @newest == old @newest and (@current is none or @current == old @current)
  claim every id, outcome in old @unconfirmed { @unconfirmed.get(id) == outcome }

  // A test is kept until it's due and no longer, and is then handed back at once.
  claim if old @current is some(offer) {
    if now < offer.due {
      @current == offer
    } else {
      @current is none and result.has(:ended(offer.id, :handed_back))
    }
  }

  // It only reports what happened.
  claim every message in result {
    if message is :ended(id, outcome) { @has_ended(id, outcome) }
  }

  claim (old @endings).is_prefix_of(@endings) and @received == old @received
  claim every ending in @endings[(old @endings).size..] {
    ending.outcome is :handed_back and @unconfirmed.has(ending.id)
  }

  if @current is some(offer) and now >= offer.due { @end_test(:handed_back) }
  if @last_sent is some(sent) and now - sent < repeat_interval { return [] }

  @last_sent = now
  var messages = @unconfirmed.map((id, outcome) => ToCoordinator.ended(id, outcome))
  messages.push(if @current is some(offer) { :working(offer.id) } else { :free })
  messages
}
