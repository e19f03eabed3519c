# Telescope subarray setup

This server lets the operators of a radio telescope split its dishes into *groups* that observe
independently. Operators connect over TCP and type one command on each line.

You claim some dishes for a group, choose its frequency channels and averaging time, and *rank* the
channels by how much they matter. When you *configure* the group, the server works out the load from
every pair of dishes and spreads the channels over the compute *nodes*, which have limited processing
and network capacity. The result is the group's *plan*, which says which node each channel is on. A
group is *idle* until it has a plan, then *ready*, and *scanning* once you start its scan.

When a node is reported failed, each group that used it gets a *proposal*. That's a new plan on the
nodes that still work, which *drops* the lowest-ranked channels if they don't all fit. Your plan stays
as it is until you accept the proposal. When there's room for the dropped channels again, the server
tells you, and you can *restore* them without stopping the scan.

## Running it
Build the server, and start it with a name and a token for each operator.

    stet build
    OPERATORS=ann:change-this-token-0123 tmp/main --listen 127.0.0.1:9000

Put commas between operators, as in `ann:TOKEN,bo:TOKEN`. Make each token at least 16 random
characters. A token can't have a space in it: the server would start, but nobody could ever sign in
with that token. There's no TLS, so listen only on a network that you trust. The data is saved in
`./data`, or in the folder that `--data` names.

Then connect with any line-based client, such as `nc 127.0.0.1 9000`. You type what follows `>`. This
session adds three nodes, sets a group up and starts its scan. It then loses a node, accepts the
proposal, and restores the dropped channels once the node is back.

    > login change-this-token-0123
    OK hello ann
    > node x 200000 1000000
    OK node x
    > node y 200000 1000000
    OK node y
    > node z 200000 1000000
    OK node z
    > create pulsar
    OK pulsar idle dishes none channels 0
    > claim pulsar 0-15
    OK pulsar idle dishes 0-15 channels 0
    > channels pulsar 0-1023:1 1024-4095:2
    OK pulsar idle dishes 0-15 channels 4096
    > average pulsar 8s
    OK pulsar idle dishes 0-15 channels 4096
    > configure pulsar
    OK pulsar ready dishes 0-15 channels 4096
    > scan pulsar
    OK pulsar scanning dishes 0-15 channels 4096
    > fail x
      proposal pulsar keep 3332 of 4096 drop 3332-4095
    OK node x failed
    NOTICE proposal pulsar keep 3332 of 4096 drop 3332-4095
    > accept pulsar 3332
    OK pulsar scanning dishes 0-15 channels 4096 dropped 764
    NOTICE settled pulsar
    > recover x
      restorable pulsar 764 of 764 channels 3332-4095
    OK node x working
    NOTICE restorable pulsar 764 of 764 channels 3332-4095
    > restore pulsar
      restored 3332-4095
    OK pulsar scanning dishes 0-15 channels 4096
    NOTICE restorable pulsar none
    > rank pulsar 500-599:3
    OK pulsar scanning dishes 0-15 channels 4096

## Commands
The first line has to be `login TOKEN`. A reply is any number of indented lines, and then one that
begins with `OK`, or with `ERR` and a code. An `ERR` changes nothing, except `ERR unsure`, which
means that the disk failed while saving. Between replies, a `NOTICE` says that one of your groups
has a new proposal, that its proposal is `settled` and no longer waiting, or that what it could
restore has changed.

| Command | What it does |
|-|-|
| `create GROUP`, `remove GROUP` | Starts a group that only you can change, or gives back all that it holds |
| `claim GROUP 0-15,20`, `release GROUP 20` | Adds dishes, or gives them back |
| `channels GROUP 0-99:1 100-499:2` | Chooses all of the channels, in bands. Rank 1 matters most, and is the default |
| `rank GROUP 50-149:3` | Gives new ranks to channels that are already chosen, even during a scan |
| `average GROUP 8s` | Chooses the averaging time, in whole `s` or `ms` |
| `configure GROUP`, `deconfigure GROUP` | Puts all of the channels on nodes, or gives the nodes back |
| `scan GROUP`, `stop GROUP` | Starts or ends a scan |
| `accept GROUP COUNT` | Accepts the proposal, if it still keeps that many channels and they're the ones you were told of |
| `propose GROUP` | Works the proposal out again. You needn't ask for room that comes free |
| `restore GROUP`, `restore GROUP COUNT` | Brings back as many dropped channels as fit, or exactly that many |
| `node NODE PROCESSING NETWORK` | Adds a compute node, or changes its limits |
| `fail NODE`, `recover NODE` | Reports that a node has failed, or works again |
| `array COUNT` | Sets the number of dishes, which starts at 64 |
| `show GROUP`, `groups`, `nodes`, `dishes` | Shows where each channel goes, the groups, the nodes' loads, or the free dishes |
| `help`, `quit` | Lists the commands, or ends the session |

With n dishes there are n(n-1)/2 pairs. For each pair, a channel takes 1 of a node's `PROCESSING`,
and sends 32 bytes once per averaging time. `NETWORK` is in bytes a second, and a channel's traffic
is rounded up to a whole number of those.

There can be 256 dishes, 256 nodes and 64 groups. A group can have 256 bands of channels 0 to 65535,
ranks 1 to 999, and an averaging time of 1 ms to an hour.

Any operator can see every group, and can change the nodes and the number of dishes. A group belongs
to the operator who created it, and its scan goes on through a dropped connection or a restart. To
free the group of an operator who has left, give that name a new token and sign in with it.

## When a node fails
Report the failure with `fail NODE`. The channels on that node are shown as lost. A scan goes on
meanwhile, but a new one can't start until you accept the proposal or configure the group again. If
the failed nodes recover first, the proposal is withdrawn and the plan stands.

A proposal keeps your channels in order, best rank and then lowest number, as far as there's room. It
stops at the last channel that your plan has. So a channel that you dropped earlier is proposed only
if it now comes ahead of one in the plan.

Accept with the number of channels that the proposal keeps, so that you can't agree to a loss that
you haven't seen. If that number has changed, you get `ERR stale-proposal`. You also get it if the
channels have changed and the number hasn't, until a reply to your session lists the proposal, as
`show` does. A notice isn't enough, since you may not have read it. Accepting a proposal that keeps
nothing ends the scan, and leaves the group idle.

### Who gets the room
A waiting proposal holds its room, which `nodes` counts as used. Room that any command frees goes to
the waiting proposals at once: scans first, and then the oldest group. Room that `node` or `recover`
adds goes first to the proposals that drop channels for lack of room, and the others may use only
what they leave.

A scan that would still drop channels takes room from the proposals of groups that aren't scanning,
the newest first. It never takes what a plan or another scan's proposal holds. It also moves into the
spare room where that lets such a group keep more channels.

### The limits of packing
The server doesn't search for the best way to pack every group, so another packing may keep more.
- A scan doesn't look for the cheapest node. It may take many of a group's channels on one node,
  where taking one on another would have done.
- Proposals are packed one group at a time, and each takes the nodes where it has the most room. So
  one group may use the only node that suits another, which then drops channels.
- Another group's command moves a scan's proposal only if the scan then keeps more. If room that suits
  the scan comes free later, its owner can move it there with `propose`.

## When a node loses capacity
Give the lower limits with `node`. That's refused with `node-in-use` only if the groups' plans hold
more. Otherwise the proposals give up the room that's gone, and no more: groups that aren't scanning
first, then scans, and the newest first within each. They're worked out again in what's left.

If the plans do hold more, take these steps:
1. Report the node with `fail NODE`.
2. Have each owner accept their proposal, which moves their plan off it. A group that isn't scanning
   can be configured again or deconfigured instead. Accepting a proposal that keeps nothing ends the
   scan, so add a node first if there's no other room.
3. Give the real limits with `node`, and then `recover NODE`.
4. Have the owners `restore` the channels that now fit.

## Restoring dropped channels
Dropped channels never come back by themselves. They return when you restore them, accept a proposal
that has them, or stop and configure again, which places all of your chosen channels afresh.

`restore` works on a scanning or a ready group, and moves no other channel. The best rank returns
first, and the lowest numbers within a rank. If the spare room isn't enough, a scan uses it all and
takes the rest as its proposal would, while a ready group takes from nobody. A restore is refused with
`wrong-stage` if the group is idle, `degraded` while it has a proposal, `not-dropped` if too few
channels are dropped, and `no-room` if too few fit.

Whenever `restore GROUP` would succeed, the group has the line `restorable GROUP N of D channels
CHANNELS`, which lists the N of its D dropped channels that would come back. It's in the replies to
`show`, the group's own commands, `node`, `fail` and `recover`. The owner gets it as a `NOTICE` on
signing in and whenever it changes, and `NOTICE restorable GROUP none` when it goes. It holds no
room, so two groups may be shown the same room, and another group may get there first.

## Changing ranks
`rank` takes bands as `channels` does, and works at any time, even during a scan. Channels that you
don't name keep their ranks, and neighbors of the same rank become one band. It's refused with
`not-chosen` if you name a channel that the group doesn't have, and `bad-value` if it would leave
more than 256 bands.

No channel moves, is dropped or comes back, even if a dropped one now outranks some that are kept.
The next failure, restore or `configure` goes by the new ranks. A waiting proposal is worked out again
at once, and may keep other channels, or more or fewer.

## What's proved
`stet prove` shows that these hold for every command.
- **Limits.** No plan or proposal gives a node more processing or network traffic than its limits.
- **Dishes.** No dish is in two groups, and every claimed dish is in the array.
- **Ownership.** No command runs until a token has been accepted. Apart from its proposal, a group
  changes only by a command that names it and comes from its owner.
- **Scans.** A scan starts only when its whole plan is on working nodes. Its plan and settings stay as
  they are until its owner stops it, accepts, restores or changes ranks. Apart from `node`, `fail`
  and `recover`, a command that isn't about its group changes its proposal only to keep more channels.
- **Failures.** A group has a proposal exactly when some of its channels are on a failed node. The
  proposal uses only working nodes, and moves no channel that it keeps from a working one.
- **Lowest rank first.** No proposal leaves out a channel while it keeps one of a lower rank.
- **No needless loss.** Up to its plan's last channel, a proposal drops none that would fit in the
  spare room. A scan's also drops none for the sake of the proposal of a group that isn't scanning.
- **Dropped channels.** One returns only when its owner restores, accepts or configures. A restore
  only adds channels, best rank first, and moves none.
- **Ranks.** A `rank` that succeeds gives the named channels their new ranks, leaves the others'
  alone, and changes no channel's node.

These are proved of the function that does each job. That a command passes it the right values is
only tested.
- Under any plan or proposal, each chosen channel goes to exactly one node or is listed as dropped,
  and the count of those that are kept is right.
- Configuring gives every chosen channel a node. The owner of a group that isn't scanning is refused
  only if a setting is missing or the channels don't fit.
- Configuring and restoring spread the channels in proportion to the room that they're put in.
- A node's new limits are refused only if the plans hold more, and an accept needs the right count.
- A restore with no count brings back as many dropped channels as fit, and lists just those.
- Sharing out the room always comes to an end.

The proofs have limits. They trust the libraries that check tokens and save data, and take each
node's limits and health as recorded. They say nothing about a command that panics, which saves
nothing. They assume that proposals loaded from disk were sound when they were saved. One that an
earlier version saved may fall short of these rules until the first command that succeeds, which may
give a scan better channels and no more of them.

## What's only tested
`stet test --scripts` checks these with examples, random commands and simulated faults.
- Groups get room, and give it up, in the order that this page gives. Only a scan takes room, and it
  takes no more than it needs and none from another scan.
- A restore goes into the spare room if that's enough.
- Within a rank, the highest numbers are dropped first and restored last.
- An accept is refused when its session has been told of other channels with the same count.
- The other valid commands succeed and do what they say. A refused one gets the right refusal, and
  changes nothing.
- The right tokens are accepted, lines are read correctly, and replies and notices say what happened.
- Confirmed changes survive crashes, power failures and disk faults.
- Operators who act at the same time can't both get the same dish or room.
