// The rules that each volunteer's device follows.
import ./calendar { Minute }
import ./ledger { TestId }
import ./protocol { Offer, Outcome, ToCoordinator, ToDevice, repeat_interval }

pub type Device {
  pub readonly current: Offer? = none,
  pub readonly newest: TestId? = none,  // the highest id of any offer that has arrived
  pub readonly unconfirmed: Map<TestId, Outcome> = Map(),
  last_sent: Minute? = none,  // none if there's news to send at once
}
  // The volunteer only works on the newest test. A later offer may give away an earlier one, so
  // this is what makes it safe to count a result that comes late.
  claim if @current is some(offer) { @newest == offer.id }

  // A test that has ended can't be under way, so its outcome is never overwritten.
  claim every id, _ in @unconfirmed {
    @newest is some(newest) and id <= newest and @current?.id != id
  }

pub fn Device.new() -> Device { Device {} }

pub fn Device.receive(edit self, message: ToDevice) {
  // Every offer is remembered, and none is started twice or after a later one.
  claim if message is :offer(offer) { @newest is some(newest) and newest >= offer.id }
  claim if old @newest is some(seen) {
    @newest is some(newest) and (newest > seen or (newest == seen and @current == old @current))
  }

  // An outcome is kept until its receipt comes.
  claim every id, outcome in old @unconfirmed {
    message == :receipt(id) or @unconfirmed.get(id) == outcome
  }

  match message {
    :offer(offer) => {
      if @newest is some(newest) and offer.id <= newest { return }
      @end_test(:handed_back)
      @current = offer
      @newest = offer.id
      @last_sent = none
    }
    :receipt(id) => _ = @unconfirmed.swap_remove(id)
  }
}

// Ends the current test, if there is one.
pub fn Device.end_test(edit self, outcome: Outcome) {
  claim @current is none and @newest == old @newest
  claim if old @current is some(offer) { @unconfirmed.get(offer.id) == outcome }
  claim every id, earlier in old @unconfirmed { @unconfirmed.get(id) == earlier }

  offer = @current.take() else return
  @unconfirmed[offer.id] = outcome
  @last_sent = none
}

// Hands back a test that's overdue, and returns the messages to send this minute.
pub fn Device.tick(edit self, now: Minute) -> List<ToCoordinator> {
  claim @newest == old @newest and (@current is none or @current == old @current)
  claim every id, outcome in old @unconfirmed { @unconfirmed.get(id) == outcome }

  // A test is kept until it's due and no longer, and is then handed back at once.
  claim if old @current is some(offer) {
    if now < offer.due {
      @current == offer
    } else {
      @current is none and result.has(:ended(offer.id, :handed_back))
    }
  }

  if @current is some(offer) and now >= offer.due { @end_test(:handed_back) }
  if @last_sent is some(sent) and now - sent < repeat_interval { return [] }

  @last_sent = now
  var messages = @unconfirmed.map((id, outcome) => ToCoordinator.ended(id, outcome))
  messages.push(if @current is some(offer) { :working(offer.id) } else { :free })
  messages
}
