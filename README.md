# Telescope subarray setup

A TCP console that takes groups of radio dishes from assignment through configuration to scanning.
It works out the load from every pair of dishes, and spreads the channels over the compute nodes.
When a node is reported failed, it proposes which channels to keep, and scans get the room first.
When there's room for dropped channels again, it says so, and you can restore them mid-scan. You can
change the channels' ranks mid-scan too.

## Running it
Give each operator a token of at least 16 random characters. The data is saved in `./data`, or in
the folder that `--data` names. There's no TLS, so listen only on a network that you trust.

    stet build
    OPERATORS=ann:change-this-token-0123 tmp/main --listen 127.0.0.1:9000

Then connect with any line-based client, such as `nc 127.0.0.1 9000`. You type what follows `>`.

    > login change-this-token-0123
    OK hello ann
    > node x 200000 1000000
    OK node x
    > node y 200000 1000000
    OK node y
    > node z 200000 1000000
    OK node z
    > create pulsar
    OK pulsar idle dishes none channels 0
    > claim pulsar 0-15
    OK pulsar idle dishes 0-15 channels 0
    > channels pulsar 0-1023:1 1024-4095:2
    OK pulsar idle dishes 0-15 channels 4096
    > average pulsar 8s
    OK pulsar idle dishes 0-15 channels 4096
    > configure pulsar
    OK pulsar ready dishes 0-15 channels 4096
    > scan pulsar
    OK pulsar scanning dishes 0-15 channels 4096
    > fail x
      proposal pulsar keep 3332 of 4096 drop 3332-4095
    OK node x failed
    NOTICE proposal pulsar keep 3332 of 4096 drop 3332-4095
    > accept pulsar 3332
    OK pulsar scanning dishes 0-15 channels 4096 dropped 764
    NOTICE settled pulsar
    > recover x
      restorable pulsar 764 of 764 channels 3332-4095
    OK node x working
    NOTICE restorable pulsar 764 of 764 channels 3332-4095
    > restore pulsar
      restored 3332-4095
    OK pulsar scanning dishes 0-15 channels 4096
    NOTICE restorable pulsar none
    > rank pulsar 500-599:3
    OK pulsar scanning dishes 0-15 channels 4096

## Commands
The first line has to be `login TOKEN`. A reply is any number of indented lines, and then one that
begins with `OK`, or with `ERR` and a code. An `ERR` changes nothing, except `ERR unsure`, which
means that the disk failed while saving. Between replies, a `NOTICE` says that one of your groups
has a new proposal or no longer has one, or that what it could restore has changed.

| Command | What it does |
|-|-|
| `create GROUP`, `remove GROUP` | Starts a group that only you can change, or gives back all that it holds |
| `claim GROUP 0-15,20`, `release GROUP 20` | Adds dishes, or gives them back |
| `channels GROUP 0-99:1 100-499:2` | Chooses all of the channels, in bands. Rank 1 matters most, and is the default |
| `rank GROUP 50-149:3` | Gives new ranks to channels that are already chosen, even during a scan |
| `average GROUP 8s` | Chooses the averaging time, in whole `s` or `ms` |
| `configure GROUP`, `deconfigure GROUP` | Puts all of the channels on nodes, or gives the nodes back |
| `scan GROUP`, `stop GROUP` | Starts or ends a scan |
| `accept GROUP COUNT` | Accepts the proposal, if it still keeps that many channels and they're the ones you were told of |
| `propose GROUP` | Works the proposal out again. You needn't ask for room that comes free |
| `restore GROUP`, `restore GROUP COUNT` | Brings back as many dropped channels as fit, or exactly that many |
| `node NODE PROCESSING NETWORK` | Adds a compute node, or changes its limits |
| `fail NODE`, `recover NODE` | Reports that a node has failed, or works again |
| `array COUNT` | Sets the number of dishes, which starts at 64 |
| `show GROUP`, `groups`, `nodes`, `dishes` | Shows where each channel goes, the groups, the nodes' loads, or the free dishes |
| `help`, `quit` | Lists the commands, or ends the session |

With n dishes there are n(n-1)/2 pairs. For each pair, a channel takes 1 of a node's `PROCESSING`,
and sends 32 bytes once per averaging time. `NETWORK` is in bytes a second, and a channel's traffic
is rounded up to a whole number of those.

There can be 256 dishes, 256 nodes and 64 groups. A group can have 256 bands of channels 0 to 65535,
ranks 1 to 999, and an averaging time of 1 ms to an hour.

## Proposals
A proposal keeps your chosen channels in order, best rank and then lowest number, as far as there's
room, up to the last one that your plan has. So a channel that you dropped earlier is proposed just
when it now comes ahead of one in the plan, and fits. It returns when you accept.

If a proposal's channels change and its count doesn't, a session that was told of the earlier one
gets `ERR stale-proposal` for its `accept`. That lasts until a reply to that session lists the
proposal, as `show` does, or the proposal is settled. A notice isn't enough, since it may be unread.

## Who gets the room
Room that any command frees goes to the waiting proposals at once: scans first, and then the oldest
group. A scan that would still drop channels takes room from the proposals of groups that aren't
scanning, the newest first. It never takes what a plan or another scan's proposal holds. Room that
`node` or `recover` adds goes first to the proposals that drop channels for lack of room, and the
others may use only what they leave.

When a scan restores channels or has its proposal worked out, it doesn't cost a group that isn't
scanning any channel that it would keep if the scan used the room that's left spare. That has limits:
- A scan doesn't look for the cheapest node. It may take many of a group's channels on one node,
  where taking one on another would have done.
- Proposals are packed one group at a time, and each takes the nodes where it has the most room. So
  one group may use the only node that suits another, which then drops channels that a different
  packing would keep.
- Another group's command moves a scan's proposal only if the scan then keeps more. If room that suits
  the scan comes free later, its owner can move it there with `propose`.

## Lowering a node's limits
A lower limit is refused with `node-in-use` only if the groups' plans hold more than that. Otherwise
the proposals give up the room that's gone, and no more: groups that aren't scanning first, then
scans, and the newest first within each. They're worked out again in what's left.

If a node that plans use loses capacity:
1. Report it with `fail NODE`.
2. Have each owner accept their proposal, which moves their plan off it. A group that isn't scanning
   can be configured again or deconfigured instead. Accepting a proposal that keeps nothing ends the
   scan, so add a node first if there's no other room.
3. Give the real limits with `node`, and then `recover NODE`.
4. Have the owners `restore` the channels that now fit.

## Restoring dropped channels
Channels that you've agreed to drop come back only when you restore them, accept a proposal that has
them, or stop and configure again. `restore` works on a scanning or a ready group, and moves no other
channel. The best rank returns first, and the lowest numbers within a rank. They're spread in
proportion to each working node's spare room. If that isn't enough, a scan uses it all and takes the
rest as its proposal would, while a ready group takes from nobody. If that frees more than the scan
needs, it leaves the room that saves other groups' channels.

It's refused with `wrong-stage` if the group is idle, `degraded` while it has a proposal,
`not-dropped` if too few channels are dropped, and `no-room` if too few fit.

Whenever `restore GROUP` would succeed, the group has the line `restorable GROUP N of D channels
CHANNELS`, which lists the N of its D dropped channels that would come back. It's in the replies to
`show`, the group's own commands, `node`, `fail` and `recover`. The owner gets it as a `NOTICE` on
signing in and whenever it changes, and `NOTICE restorable GROUP none` when it goes. It holds no
room, so another group may get there first.

## Changing ranks
`rank` takes bands as `channels` does, and works on an idle, a ready or a scanning group. Channels
that you don't name keep their ranks, and neighbors of the same rank become one band. No channel
moves, and the next failure, restore or `configure` goes by the new ranks. It's refused with
`not-chosen` if you name a channel that the group doesn't have, and `bad-value` if it would leave
more than 256 bands.

A waiting proposal is worked out again at once, and may keep other channels, or more or fewer. `rank`
prompts no proposal, so a dropped channel that now outranks some that are kept stays dropped until you
restore it, or accept the next failure's proposal.

## What's proved
A group's *plan* says which node each of its channels is on. Channels that it has already dropped
aren't in its plan.

Of every change that's saved (src/state.stet, and the claims on `Telescope`):
- No plan or proposal gives a node more processing or network traffic than its limits, even just after
  they're lowered.
- No dish is in two groups, and every claimed dish is in the array.
- Apart from proposals, one change alters one group at most.
- A group has a proposal exactly when some of its channels are on a failed node.
- A proposal uses no failed node, and a channel that it keeps moves only if its node has failed.
- No proposal leaves out a chosen channel while it keeps one of a lower rank, going by the ranks as
  they are now. None goes past the last channel that its plan has.
- Up to that channel, a proposal drops none that a working node has spare room for. A scan's proposal
  also drops none for the sake of the proposal of a group that isn't scanning. A different packing of
  the groups might still keep more.
- Under every plan and proposal that a group can have, the channels that have a node are as many as
  its count says.
- A scan starts only in a configured group whose whole plan is on working nodes. It may start with
  channels that are still dropped.
- A scan keeps its settings, apart from ranks. Its channels change nodes only when its proposal
  replaces its plan, or dropped ones are restored.

Of every command (`console.run`):
- Apart from its proposal, a group changes only by its owner's command that names it.
- A scan's plan and settings stay as they are until its owner stops it, accepts a proposal,
  restores channels or changes ranks.
- Another group's command changes a scan's proposal only to keep more channels. This leaves out
  `node`, `fail` and `recover`.
- A dropped channel returns only when its owner restores it, configures the group again or accepts a
  proposal. An accept brings back only channels that come ahead of one in the plan.
- A restore only adds channels, best rank first. Every channel in any group's plan stays on its node,
  and every scan goes on.
- After `rank`, every group has the same stage and the same chosen channels, and each channel has the
  same node or is still dropped. If it succeeds, the named channels have their new ranks, and the
  others keep theirs.

Of every session (src/talk.stet), taking the libraries' word for checking tokens and saving:
- No command runs until a token has been accepted, and each runs in the name of that token's operator.

Of the functions that do one job. That a command reaches them with the right values is only tested:
- Configuring gives every chosen channel a node. The owner of a group that isn't scanning is refused
  only if a setting is missing or the channels don't fit.
- Under any plan, each chosen channel goes to exactly one node or is listed as dropped.
- A report about a node that exists is recorded, and a ready group on working nodes can start a scan.
- A node's new limits are refused only if the plans hold more than that, and are otherwise recorded.
- The owner can accept a proposal just when they give its count, once their session has passed the
  check on what it has seen. That check runs before every command, but its answer is only tested.
- A restore with no count brings back just the restorable channels, which are as many of the dropped
  ones as there's room for. One with a count brings back that many, and the owner is refused only if
  fewer are restorable.
- The channels that are listed as restored are just those that were dropped and now have a node.
- A ready group's restore changes no other group.
- Configuring and restoring spread the channels in proportion to the room that they're put in, to
  within one channel on each node.
- Sharing out the room always comes to an end.

Where the proofs stop:
- They take each node's limits and health as recorded. It's only tested that a new node gets the
  limits that were typed, or that a command about one node leaves the others' records alone.
- Proposals aren't checked again when saved data is loaded, so the rules about them, and about dropped
  channels returning, assume that they were sound when they were saved.
- A proposal that an earlier version saved may drop more than it has to, pass over better channels or
  hold room that a scan needs, until the first command that succeeds. That command may give a scan's
  proposal better channels and no more of them. What's said of accepting by count, of what's
  restorable and of a ready group's restore holds from then on. It's proved that such a proposal is
  brought up to date before it can be accepted.
- They say nothing about a command that panics. Indexes and arithmetic that aren't proved safe are
  checked as the server runs, and a command that fails such a check saves nothing.

## What's only tested
- The order in which groups get the spare room or a node's new room, and give way to a lower limit.
  That a scan takes from the newest group first and no more than it needs, and leaves no room spare
  that would save that group a channel. That the proposal of a group that isn't scanning takes from
  nobody, and that a failure takes no room from another scan's proposal.
- That a restore is spread over the spare room if that's enough, and otherwise uses all of it that
  no other proposal gets. Which refusal it gives.
- That the highest numbers are dropped first among channels of the same rank, and restored last.
- That a valid `rank` succeeds and joins neighboring bands, and which refusal a bad one gets. That it
  leaves the nodes' loads and the other groups' proposals as they were, unless its proposal now has
  more or fewer channels to keep.
- That an accept is refused just when its session has been told of other channels with the same count.
- That the other valid commands are accepted, and do what they say.
- Which tokens are accepted, reading commands, the text of replies, and notices.
- That a refused command changes nothing, that confirmed changes survive crashes, power failures and
  disk faults, and that operators who act at the same time can't both get the same dish or room.
