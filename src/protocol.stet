// The messages between the coordinator and the devices. Any of them may be lost, delayed, repeated
// or reordered. The nodes share nothing else but the time.
import ./calendar { Minute }
import ./hunt { DraftId }
import ./ledger { TestId }

// How often, in minutes, a device checks in, and an unconfirmed message is sent again.
pub const repeat_interval = 5

// An offer carries the puzzle, so receiving it is enough to spoil the volunteer.
pub data Offer { id: TestId, draft: DraftId, due: Minute }

pub type Outcome = finished | handed_back

pub type ToDevice =
  | offer(Offer)
  | receipt(TestId)  // The test's outcome is on record.

pub type ToCoordinator =
  | free
  | working(TestId)  // This accepts an offer, and then keeps it from lapsing.
  | ended(TestId, Outcome)
