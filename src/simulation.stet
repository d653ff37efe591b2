// Runs the coordinator and the devices a minute at a time, and plays the people who hold them.
import random { Rng }
import ./calendar { Minute }
import ./coordinator { Coordinator, is_on_record }
import ./device { Device }
import ./hunt { DraftId, Hunt, PuzzleId, VolunteerId, ends_untold, has_time, reveals }
import ./ledger { Ledger, Status, TestId }
import ./network { Faults, Network, Percent }
import ./protocol { Offer, Outcome, ToCoordinator, ToDevice }

const shortest_silence = 10
const longest_silence = 6 * 60

// The defaults are a world in which nothing goes wrong.
pub data Conditions {
  faults: Faults = Faults {},
  silence: Percent = 0,      // times that a device goes silent per 100 hours in touch
  abandonment: Percent = 0,  // a solver's chance of walking away from a test
}

// What happens to a volunteer. The coordinator may learn of it late, or never.
pub type Event =
  | sent(Offer)
  | received(Offer)
  | started(Offer)
  | solved(Offer)
  | told(PuzzleId)
  | went_silent
  | came_back
  | heard(ToCoordinator)       // The device's message reached the coordinator.
  | recorded(DraftId, Status)  // The coordinator changed a test's status.

pub type Packet = to_device(VolunteerId, ToDevice) | from_device(VolunteerId, ToCoordinator)

// A volunteer and their device. A silent device sends and receives nothing, but its solver works
// on.
type Solver {
  device: Device,
  solves_at: Minute? = none,  // none if the current test is abandoned
  silent_until: Minute? = none,
  solved: ProofOnly<List<(Offer, Minute)>> = proof_only([]),  // each finished test, and when
}

pub type Simulation {
  pub readonly coordinator: Coordinator,
  pub readonly network: Network<Packet>,
  solvers: SideTable<VolunteerId, Solver>,
  conditions: Conditions,
  rng: Rng,
  now: Minute = 0,
  events: List<(VolunteerId, Event)> = [],  // this minute's
}
  claim @solvers.items.size == @coordinator.ledger.hunt.volunteers.size
  claim every packet: Packet {
    if @network.carries(packet) {
      is_genuine(packet, @coordinator.ledger, @solvers.items, @now)
    }
  }

  // Whatever has reached a device is in the ledger.
  claim every volunteer, solver in @solvers.items {
    every offer in solver.device.received { is_on_record(@coordinator.ledger, volunteer, offer) }
  }

  // The ledger only has a test as ended if it did end that way, so only a finished one counts.
  claim every id: TestId {
    if @coordinator.ledger.tests.get(Int(id)) is some(sent)
        and outcome_on_record(@coordinator.ledger, id) is some(outcome) {
      @solvers.items.get(Int(sent.volunteer)) is some(solver)
        and solver.device.has_ended(id, outcome)
    }
  }

  // No result is lost. Its device keeps it until it's in the ledger.
  claim every solver in @solvers.items {
    every ending in solver.device.endings {
      solver.device.unconfirmed.has(ending.id)
        or outcome_on_record(@coordinator.ledger, ending.id) is not none
    }
  }

  // However late an offer arrived, what's left of its time is in its volunteer's hours.
  claim every volunteer, solver in @solvers.items {
    if solver.device.current is some(offer) {
      has_time(@coordinator.ledger.hunt, volunteer, @now, offer.due)
    }
  }

  // A test is due by the minute that its solver is told the answer, and isn't finished once it's
  // overdue.
  claim every volunteer, solver in @solvers.items {
    if solver.device.current is some(offer) {
      ends_untold(@coordinator.ledger.hunt, volunteer, Int(offer.draft), offer.due)
        and (@now <= offer.due or solver.solves_at != @now)
    }
  }

  claim every volunteer, solver in @solvers.items {
    every ending in solver.device.endings {
      if ending.outcome is :finished {
        solver.solved_untold(@coordinator.ledger.hunt, volunteer, ending.id)
      }
    }
  }

// The test was finished no later than the minute at which its solver is told the answer.
spec fn Solver.solved_untold(self, hunt: Hunt, volunteer: Int, id: TestId) -> Bool {
  any (offer, at) in @solved {
    offer.id == id
      and @device.received.has(offer)
      and ends_untold(hunt, volunteer, Int(offer.draft), at)
  }
}

spec fn outcome_on_record(ledger: Ledger, id: TestId) -> Outcome? {
  sent = ledger.tests.get(Int(id)) else return none
  match sent.status {
    :finished => :finished
    :handed_back => :handed_back
    :under_way | :lapsed => none
  }
}

// What the receiver of a packet may rely on. It stays true however long the packet takes.
spec fn is_genuine(packet: Packet, ledger: Ledger, solvers: [Solver], now: Minute) -> Bool {
  match packet {
    :to_device(volunteer, :offer(offer)) => is_on_record(ledger, Int(volunteer), offer)
      and has_time(ledger.hunt, Int(volunteer), now, offer.due)
      and ends_untold(ledger.hunt, Int(volunteer), Int(offer.draft), offer.due)
    :from_device(volunteer, :ended(id, outcome)) =>
      solvers.get(Int(volunteer)) is some(solver) and solver.device.has_ended(id, outcome)
    :to_device(_, :receipt(id)) => outcome_on_record(ledger, id) is not none
    :from_device(_, :free | :working(_)) => true
  }
}

// Nobody counts as fresh for a puzzle once it, or one that gives it away, has reached their device.
pub proof fn nobody_spoiled_counts_as_fresh(
  simulation: Simulation,
  volunteer: VolunteerId,
  puzzle: Int,
  now: Minute,
) {
  spec ledger = simulation.coordinator.ledger
  claim if simulation.solvers.items.get(Int(volunteer)) is some(solver)
      and ledger.counts_as_fresh(volunteer, puzzle, now) {
    every offer in solver.device.received { not reveals(ledger.hunt, offer.draft, puzzle) }
  }
}

// A test that counts was finished by someone who hadn't been given the answer by any other offer.
pub proof fn only_fresh_eyes_count(simulation: Simulation, id: TestId) {
  spec ledger = simulation.coordinator.ledger
  claim if ledger.tests.get(Int(id)) is some(sent)
      and sent.status is :finished
      and ledger.hunt.drafts.get(Int(sent.draft)) is some(draft) {
    simulation.solvers.items.get(Int(sent.volunteer)) is some(solver)
      and any ending in solver.device.endings {
        ending.id == id and ending.outcome is :finished and every offer in ending.seen {
          offer.id == id or not reveals(ledger.hunt, offer.draft, Int(draft.puzzle))
        }
      }
  }
}

// No test that counts was finished after its solver was told the answer.
pub proof fn no_told_test_counts(simulation: Simulation, id: TestId) {
  spec ledger = simulation.coordinator.ledger
  claim if ledger.tests.get(Int(id)) is some(sent) and sent.status is :finished {
    simulation.solvers.items.get(Int(sent.volunteer)) is some(solver)
      and any (offer, at) in solver.solved {
        offer.id == id and ends_untold(ledger.hunt, Int(sent.volunteer), Int(sent.draft), at)
      }
  }
}

// Runs the whole hunt, and passes each event to `observe`. After the last day the faults stop, so
// that results which are still on devices can come in.
pub fn run(
  hunt: Hunt,
  conditions: Conditions,
  seed: Int,
  observe: fn(Minute, VolunteerId, Event),
) -> Simulation {
  claim result.coordinator.ledger.hunt == hunt

  // Every test that anyone finished is in the ledger as finished, whatever was lost on the way.
  claim every solver in result.solvers.items {
    every ending in solver.device.endings {
      outcome_on_record(result.coordinator.ledger, ending.id) == ending.outcome
    }
  }

  var simulation = Simulation {
    coordinator: Coordinator(hunt),
    network: Network<Packet>.new(random.stream(seed, 0)),
    solvers: SideTable.filled(hunt.volunteers, Solver { device: Device() }),
    conditions,
    rng: random.stream(seed, 1),
  }

  tellings = hunt.tellings.group_by(telling => telling.at)
  while simulation.now < hunt.end() {
    now = simulation.now
    simulation.step(observe)
    told_now = tellings.get(now) else continue
    for telling in told_now { observe(now, telling.volunteer, :told(telling.puzzle)) }
  }

  simulation.conditions = Conditions {}
  while not simulation.is_settled() { simulation.step(observe) }
  simulation
}

fn Simulation.is_settled(self) -> Bool {
  @coordinator.ledger.under_way.items.all(count => count == 0)
    and @solvers.items.all(
      solver => solver.device.current is none and solver.device.unconfirmed.is_empty()
    )
}

fn Simulation.step(edit self, observe: fn(Minute, VolunteerId, Event)) {
  // Nobody spends a minute on a test outside their hours, or after the last day.
  claim every volunteer, solver in @solvers.items {
    if solver.device.current is not none {
      has_time(@coordinator.ledger.hunt, volunteer, old @now, old @now + 1)
    }
  }

  changes_before = @coordinator.ledger.changes.size
  while @network.next_arrival(@now) is some(packet) { @deliver(packet) }

  for number in 0..@solvers.items.size {
    @update_silence(VolunteerId(number))
    @run_device(VolunteerId(number))
  }

  // Each device has handed back a test that's due, so none can be finished late next minute.
  prove every solver in @solvers.items {
    if solver.device.current is some(offer) { @now < offer.due }
  }

  spec before = @coordinator.ledger
  offers = @coordinator.tick(@now)

  // A tick ends no test, so what the devices and the ledger agreed on still holds.
  prove every id: TestId {
    outcome_on_record(@coordinator.ledger, id) == outcome_on_record(before, id)
  }

  for (id, status) in @coordinator.ledger.changes[changes_before..] {
    changed = @coordinator.ledger.tests[id]
    @events.push((changed.volunteer, :recorded(changed.draft, status)))
  }

  for (volunteer, offer) in offers {
    @events.push((volunteer, :sent(offer)))
    @send(:to_device(volunteer, :offer(offer)))
  }

  for (volunteer, event) in @events { observe(@now, volunteer, event) }
  @events.clear()
  @now += 1
}

fn Simulation.send(edit self, packet: Packet) {
  proved require is_genuine(packet, @coordinator.ledger, @solvers.items, @now)
  claim identical(self, Simulation { ..old self, network: @network })

  @network.send(packet, @now, @conditions.faults)
}

fn Simulation.deliver(edit self, packet: Packet) {
  proved require is_genuine(packet, @coordinator.ledger, @solvers.items, @now)

  match packet {
    :to_device(volunteer, message) => @deliver_to_device(volunteer, message)
    :from_device(volunteer, message) => {
      @events.push((volunteer, :heard(message)))
      reply = @coordinator.receive(volunteer, message, @now) else return
      @send(:to_device(volunteer, reply))
    }
  }
}

fn Simulation.deliver_to_device(edit self, volunteer: VolunteerId, message: ToDevice) {
  proved require is_genuine(
    :to_device(volunteer, message),
    @coordinator.ledger,
    @solvers.items,
    @now,
  )

  edit solver = @solvers[volunteer]
  if solver.silent_until is not none { return }

  before = solver.device.current
  solver.device.receive(message)
  :offer(offer) = message else return
  @events.push((volunteer, :received(offer)))
  if solver.device.current == before { return }

  // The device hands back an overdue offer this minute, without ever accepting it.
  if @now < offer.due { @events.push((volunteer, :started(offer))) }

  minutes = Int(@coordinator.ledger.hunt.drafts[offer.draft].minutes)
  is_abandoned = @rng.below(100) < @conditions.abandonment
  solver.solves_at = if is_abandoned {
    none
  } else {
    @now + @rng.between(minutes.ceil_div(2), minutes)
  }
}

fn Simulation.update_silence(edit self, volunteer: VolunteerId) {
  edit solver = @solvers[volunteer]
  if solver.silent_until == @now {
    solver.silent_until = none
    @events.push((volunteer, :came_back))
  } else if solver.silent_until is none and @rng.below(100 * 60) < @conditions.silence {
    solver.silent_until = @now + @rng.between(shortest_silence, longest_silence)
    @events.push((volunteer, :went_silent))
  }
}

fn Simulation.run_device(edit self, volunteer: VolunteerId) {
  edit solver = @solvers[volunteer]
  if solver.solves_at == @now and solver.device.current is some(offer) {
    @events.push((volunteer, :solved(offer)))
    solver.device.end_test(:finished)
    solver.solved = proof_only(solver.solved + [(offer, @now)])
  }

  messages = solver.device.tick(@now)
  if solver.silent_until is not none { return }
  for message in messages { @send(:from_device(volunteer, message)) }
}
