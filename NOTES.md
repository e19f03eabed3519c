# Notes

There are no open questions about the spec.

## What must always hold
1. Every channel that was accepted goes to exactly one node.
2. No plan or proposal gives a node more processing or more network traffic than its limits, even just
   after they're lowered.
3. Nothing that's done to set up another group changes my scan's plan, or makes its proposal keep
   fewer channels. Another group's command changes that proposal only to keep more, or to bring one
   that an earlier version saved up to date.
4. No proposal leaves out one of my chosen channels while it keeps one of a lower rank. It keeps them
   up to the last one that my plan has, and drops no more of those than it has to, beside what the
   other groups hold and my group may not take.
5. No dish is in two groups.
6. A scan only starts once my group is configured, with all of its channels on working nodes.
7. What the console has confirmed is still so after a crash.
8. My group has a proposal exactly when some of its channels are on a failed node.
9. A channel that a proposal keeps doesn't move, unless its node has failed.
10. After every command, no waiting proposal drops a channel that the spare room could carry, up to
    the last one that its plan has.
11. My scan's proposal never drops a channel for the sake of a proposal of a group that isn't
    scanning.
12. Room that any group's plan holds is never taken. Nor is the room of a scan's proposal, unless the
    node's limits are lowered. A group that isn't scanning takes from nobody.
13. A restore only adds channels, best rank first. Every channel in any group's plan stays on its
    node, every scan goes on, and no scan's proposal changes for the worse.
14. The channels that I'm shown as restorable are exactly those that `restore GROUP` would bring
    back. After it, none of mine stays dropped that there was room for.
15. A dropped channel returns only by my own `restore`, `configure` or `accept`.
16. Changing ranks moves no channel to another node, and my scan goes on.
17. After a change of ranks my group has the same chosen channels, and only those that I named have a
    new rank.
18. Once my session has been told of a proposal, its `accept` takes no other with the same count,
    until a reply to it has listed the proposal or the proposal is settled.
19. A scan's restore or proposal doesn't cost a group that isn't scanning channels that it would keep
    if the scan used the room that's left spare, within the limits that README.md gives.

## Other rules
- A channel costs one unit of processing for each pair of different dishes, and 32 bytes of network
  for each pair once per averaging time. A dish isn't paired with itself.
- A group belongs to the operator who created it, and is saved. A dropped connection or a restart
  doesn't end its scan.
- A configuration that doesn't fit is refused whole. Only a failure reduces coverage.
- A group needs two dishes, a channel and an averaging time before it can be configured. Its
  settings, apart from ranks, can't change again until it's deconfigured.
- Configuring gives each working node a share in proportion to its room, to within one channel.
  Configuring a ready group again places all of its chosen channels afresh, which brings back dropped
  ones. If they don't fit, the old plan stays.
- Among channels of the same rank, the highest numbers are dropped first.
- Ranks only count within a group.
- `rank` drops no channel, brings none back and prompts no proposal, though it may put a dropped
  channel above a kept one. Dropped channels are restored by their new ranks.
- `rank` works a waiting proposal out again under the new ranks, in the room that it already holds. If
  it then needs more, it gets that in its turn, and what it no longer needs comes free.
- `rank` joins all neighboring bands of one rank, even those that it doesn't name. It may name more
  than 256 bands, if it leaves no more than that. `not-chosen` comes before the refusal for too many.
- A failure prompts a proposal even if every channel can be moved. The scan goes on meanwhile, but a
  new one can't start.
- A session that has been told of two proposals with the same count and different channels has to
  look again, even if the count or the channels have changed since, or changed back. Any reply with
  the `proposal` line will do. A session that signs in later is told only of the latest, and may
  accept it.
- A proposal takes effect only when its owner accepts it. Until then, the failed node's channels are
  still assigned to it, and are shown as lost.
- An accepted loss never comes back by itself. Later proposals leave a dropped channel out too, unless
  it now comes ahead of one in the plan.
- A restore brings back the lowest numbers first within a rank. It gives each working node a share in
  proportion to how many of the group's channels its spare room could carry, to within one channel.
- If the spare room isn't enough for a scan's restore, it uses all of that, and takes the rest as its
  proposal would. If that frees more than it needs, it leaves the room that saves other groups'
  channels, even room that was spare. A later failure treats restored channels like any others.
- Being restorable holds no room. `nodes` doesn't count it, two groups may be shown the same room,
  and another group may be configured into it.
- A restore's COUNT is checked as the line is read, so `ERR bad-value` comes before any other refusal.
- When one change brings both kinds of notice, those about proposals come before the `restorable`
  ones.
- Proposals are packed one group at a time, and each takes the nodes where it has the most room.
- A proposal holds its room, which `nodes` counts as used. Proposals are worked out again when a node
  fails, recovers, is added or gets new limits. Scanning groups choose first, and then the oldest.
- Room that any command frees goes to the waiting proposals at once, in that order, and is saved with
  the command.
- A scan that would otherwise drop a channel takes room that only the proposal of a group that isn't
  scanning holds, from the moment that group stops. It uses the spare room first, then the newest such
  group's, and the next one's only if it would still drop a channel. It takes only what it needs, and
  leaves room that's no use to it. One channel of another group's may make room for many of its own,
  and it uses all of that before it takes another.
- A scan's proposal moves aside into the spare room wherever that lets a group that isn't scanning
  keep more, even if the scan took nothing from it. It doesn't move aside for another scan. It moves
  on `node`, `fail`, `recover` and its own `propose`, and whenever its count changes.
- A newer group loses nothing to a scan or a lower limit if an older one's larger channel has to go
  anyway, and frees enough.
- A group that loses room has its proposal worked out again in what's left. If room comes free later,
  it waits its turn like any other.
- Data from an earlier version loads as it was saved. Its proposals are brought up to date by the
  first command that succeeds, such as `propose`. Until then, that room can't be taken, and accepting
  a proposal that would grow gives `ERR more-room`, and one that would shrink or keep better channels
  `ERR stale-proposal`. A `restorable` line may be out of date until then too, since a restore serves
  the proposals first.
- If the failed nodes recover before a proposal is accepted, it's withdrawn and the plan stands.
- Accepting a proposal that keeps no channels ends the scan, and leaves the group idle.
- Any operator can see every group, and can change the nodes and the number of dishes. A node's
  limits can't go below what the plans hold, even while it has failed, until its groups have moved
  off it. A node can't be removed, so report a retired one as failed.
- To free the group of an operator who has left, give that operator's name a new token and sign in
  with it.
- A proposal's channels may go to other nodes each time that it's worked out. There's a notice only
  if it keeps different channels.
- A signed-in session never times out between lines. A bad login, a line of over 8,192 bytes or one
  that's left unfinished for a minute ends the session.
