# Notes

There are no open questions about the spec.

## What must always hold
1. Every channel that was accepted goes to exactly one node.
2. No plan or proposal gives a node more processing or more network traffic than its limits, even just
   after they're lowered.
3. Nothing that's done to set up another group changes my scan's plan, or makes its proposal keep
   fewer channels. Another group's command changes that proposal only to keep more, or to bring one
   that an earlier version saved up to date.
4. No proposal leaves out one of my chosen channels while it keeps one of a lower rank. It keeps them
   up to the last one that my plan has. After every command, it drops none of those that would fit in
   the spare room or, if it's a scan's, in the room of a proposal whose group isn't scanning.
5. No dish is in two groups.
6. A scan only starts once my group is configured, with all of its channels on working nodes.
7. What the console has confirmed is still so after a crash.
8. My group has a proposal exactly when some of its channels are on a failed node.
9. A channel that a proposal keeps doesn't move, unless its node has failed.
10. Room that any group's plan holds is never taken. Nor is the room of a scan's proposal, unless the
    node's limits are lowered. A group that isn't scanning takes from nobody.
11. A scan's restore or proposal doesn't cost a group that isn't scanning channels that it would keep
    if the scan used the room that's left spare, within the limits of packing that README.md gives.
12. A dropped channel returns only by my own `restore`, `configure` or `accept`.
13. A restore only adds channels, best rank first. Every channel in any group's plan stays on its
    node, every scan goes on, and no scan's proposal changes for the worse.
14. The channels that I'm shown as restorable are exactly those that `restore GROUP` would bring
    back. After it, none of mine stays dropped that there was room for.
15. Changing ranks moves no channel to another node, and my scan goes on. My group has the same chosen
    channels, and only those that I named have a new rank.
16. Once my session has been told of a proposal, its `accept` takes no other with the same count,
    until a reply to it has listed the proposal or the proposal is settled.

## Other rules

### Groups and nodes
- A group needs two dishes, a channel and an averaging time before it can be configured. Its
  settings, apart from ranks, can't change again until it's deconfigured.
- A configuration that doesn't fit is refused whole, and a ready group then keeps its old plan. Only
  a failure reduces coverage.
- Configuring and restoring give each working node a share in proportion to how many of the group's
  channels its room could carry, to within one channel.
- Ranks only count within a group.
- `rank` joins even the neighboring bands that it doesn't name. It may name more than 256 bands, if
  it leaves no more than that. `not-chosen` comes before the refusal for too many.
- A restore's COUNT is checked as the line is read, so `ERR bad-value` comes before any other refusal.
- A node can't be removed, so report a retired one as failed.

### Proposals
- A failure prompts a proposal even if every channel can be moved.
- Every proposal is worked out again when a node fails, recovers, is added or gets new limits. Its
  channels may go to other nodes each time, and there's a notice only if it keeps different channels.
- `rank` works a proposal out again in the room that it already holds, and what it no longer needs
  comes free. One that needs more, or has lost room to a scan or a lower limit, waits its turn like
  any other.
- A scan uses the spare room first. It takes only what more it needs, and leaves room that's no use
  to it. One channel of another group's may make room for many of its own, and it uses all of that
  before it takes another. It can take from a group as soon as that group stops scanning.
- If a scan's restore frees more room than it needs, it leaves the room that saves other groups'
  channels, even room that was spare. A later failure treats restored channels like any others.
- A newer group loses nothing to a scan or a lower limit if an older one's larger channel has to go
  anyway, and frees enough.
- A scan's proposal moves aside into the spare room wherever that lets a group that isn't scanning
  keep more, even if the scan took nothing from it. It doesn't move aside for another scan. It moves
  on `node`, `fail`, `recover` and its own `propose`, and whenever its count changes.
- Data from an earlier version loads as it was saved. Its proposals are brought up to date by the
  first command that succeeds, such as `propose`. Until then, the room that they're owed can't be
  taken, and accepting a proposal that would grow gives `ERR more-room`, and one that would shrink or
  keep better channels `ERR stale-proposal`. A `restorable` line may be out of date until then too,
  since a restore serves the proposals first.

### Sessions
- A session that has been told of two proposals with the same count and different channels has to
  look again, even if the count or the channels have changed since, or changed back. A session that
  signs in later is told only of the latest, and may accept it.
- When one change brings both kinds of notice, those about proposals come before the `restorable`
  ones.
- A signed-in session never times out between lines. A bad login, a line of over 8,192 bytes or one
  that's left unfinished for a minute ends the session.
