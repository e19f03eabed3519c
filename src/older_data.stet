// Brings the proposals that an earlier version saved up to date.
//
// What this version saves always meets is_settled. An earlier one may have saved a proposal that:
// - drops channels that there's spare room for, since room that came free wasn't offered,
// - is a scan's, and drops channels for the sake of a group that isn't scanning, or
// - leaves out a dropped channel that has since been ranked above one that it keeps. That's what
//   Group.passes_over finds, and why sharing counts it as something to gain.
//
// Such data loads, and is shown, just as it was saved. Every command ends by settling the
// proposals, so the first that succeeds mends them all. That's too late for a command that could
// take the room or accept the proposal, so `act` and `restore` call catch_up first. A refused
// command saves nothing, so the catching up is then done again by the next.
//
// An accept therefore has three ways to get `ERR stale-proposal`:
// - stale_proposal: its count isn't the proposal's (Group.accept).
// - unseen_proposal: the count is right, but its session has been told of other channels with that
//   count (src/seen.stet).
// - outdated_proposal: catching up has just changed the proposal, so no session has been told of
//   the new one. If that keeps more channels, the refusal is more_room instead. Only older data
//   gives these two. They advise `propose`, which saves the new proposal, as `show` wouldn't.
part of telescope

// This is just settle, under a name that says why it's called before a command has done anything.
// It changes nothing in data that this version saved.
fn Telescope.catch_up(edit self) { @settle() }

// Refuses an accept if catching up has given the group channels that weren't in the proposal that
// was `saved`. One that only shrank is left to the check on the count.
fn check_not_outdated(saved: Group, caught_up: Group) {
  if caught_up.proposed_size() > saved.proposed_size() { fail Refusal.more_room }
  if saved.passes_over() { fail Refusal.outdated_proposal }

  // A scan's plan may be replaced only by the very proposal that was saved (respects_scans). The
  // checks above see to that if it was sound, but loading doesn't test whether it was, and catching
  // up may move an unsound one to other nodes with the same count. So this compares all of it.
  if caught_up.stage() is :scanning and caught_up.allocation != saved.allocation {
    fail Refusal.outdated_proposal
  }
}
