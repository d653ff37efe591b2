// Puts a simulation's events into words.
import ./calendar { Minute }
import ./hunt { Hunt, VolunteerId }
import ./ledger { Status }
import ./simulation { Event }

// Returns none for a device's messages, which would drown out the rest.
pub fn line(hunt: Hunt, now: Minute, volunteer: VolunteerId, event: Event) -> Text? {
  name = hunt.volunteers[volunteer].name
  words = match event {
    :sent(offer) => "coordinator sends {hunt.draft_name(offer.draft)} to {name}"
    :received(offer) => "{name} receives {hunt.draft_name(offer.draft)}"
    :started(offer) =>
      "{name} accepts {hunt.draft_name(offer.draft)}, due {calendar.describe(offer.due)}"
    :solved(offer) => "{name} finishes {hunt.draft_name(offer.draft)}"
    :told(puzzle) => "{name} is told {hunt.puzzles[puzzle].name}"
    :went_silent => "{name} goes silent"
    :came_back => "{name} is back in touch"
    :heard(_) => return none
    :recorded(draft, status) =>
      "coordinator marks {name}'s test of {hunt.draft_name(draft)} as {status_words(status)}"
  }

  "{calendar.describe(now)}  {words}"
}

table status_words(status: Status) -> Str {
  :under_way   => "under way again"
  :lapsed      => "unanswered"
  :handed_back => "handed back"
  :finished    => "finished"
}
