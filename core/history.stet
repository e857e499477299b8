// A claim can't speak of what `emit` was given, so each event is also noted in a list that only
// proofs can see, and that costs nothing. proved.stet shows that `emit` gets just what's noted.

import ../events { Button, Event }

pub type History { pub readonly events: ProofOnly<List<Event>> = proof_only([]) }

pub fn History.new() -> History { History {} }

pub inline fn History.send(edit self, event: Event, emit: fn(Event)) {
  emit(event)
  @events = proof_only(@events + [event])
}

// Says that a button has had one press since `before` or else none, and likewise for a release.
pub spec fn History.adds(
  self,
  before: History,
  button: Button,
  press: Bool,
  release: Bool,
) -> Bool {
  @events.count_of(:pressed(button)) == before.events.count_of(:pressed(button)) + Int(press)
    and @events.count_of(:released(button))
      == before.events.count_of(:released(button)) + Int(release)
}
