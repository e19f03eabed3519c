# Reviews

## 2027-01-07, at fb298ac
No bug was found.

### For the owner to decide
README.md or NOTES.md names each of these, so none counts as a bug, but each could cost an observer
channels. The first two begin as the ticket's cases do: `node x 4 9999`, `node y 4 9999`, and group a
(dishes 0-1, channels `0-3:2 4-7:1`, 1s) is scanning.

1. **An `accept` can take a loss that its session was never shown.** Ann's `fail y` gives
   `proposal a keep 4 of 8 drop 0-3`. Her second session sends `rank a 0-3:1 4-7:2`, and the first
   then sends `accept a 4` before it has read the new notice. The reply is `OK ... dropped 4`, and
   4-7 are gone, not 0-3. A count that has changed gives `ERR stale-proposal`, but channels that have
   changed give no refusal, and the reply doesn't list them. Should that `accept` be refused?
2. **A later failure can keep the worst rank while the best stays dropped.** After `fail y`,
   `accept a 4`, `rank a 0-3:1 4-7:9` and `node z 2 9999`, channels 0-1 are shown as restorable.
   `fail x` then gives `proposal a keep 2 of 8 drop 0-3,6-7`, which moves 4-5, of rank 9, into that
   room on z, and no channel of rank 1 is kept. With the same ranks given by `channels`, 0-1 would be
   the ones kept, and the ticket says that new ranks count just as those do. Nothing trades a kept
   channel for a dropped one during a scan. This is the open question in NOTES.md.
3. **A scan can lose every channel when all would fit.** With `node x 8 99999`, a (dishes 0-1,
   channels 0-3, 1s) and then b (dishes 2-3, channels 0-3, 100ms) are scanning. Add `node y 4 9999`
   and `node z 4 128`. `fail x` gives `proposal b keep 0 of 4`, since a takes y, the only node that
   suits b. Node z stands empty and could carry all of a. `propose b` doesn't help, and `accept b 0`
   ends the scan. Should a proposal move aside when that costs it nothing?

### What was tried
- **Rules.** 78,000 random commands from two operators, with restarts, against a separate checker of
  each channel's node and rank, the loads, proposals, restores and notices.
- **Older data.** 180 more runs that began on one of three earlier builds, including the first. Going
  back to the build before `rank` works, or is refused with exit 2 if a dropped channel outranks a
  kept one.
- **Size.** 50 rounds of `fail`, `rank`, `accept`, `recover` and `restore`, with 64 groups of 65,536
  channels on 256 nodes and up to 64 nodes down at once. Commands took a quarter of a second at most
  in the last 39 rounds, when the plans were most split up.
- **Sessions.** Strangers, 60 wrong tokens, 900 silent connections, a client that never reads, odd
  numbers and bytes, and lines that were too long, cut off or left unfinished.
- **Saving.** 40 kills and stops under eight sessions that were changing ranks, a write that the disk
  refused, a folder replaced while in use, and a second server through a link (exit 3). Each data
  file was cut short, altered and removed. The server then had all of its data, or refused to start
  (exit 4). The exception was a log cut inside its last change after a kill, which looks like a torn
  write: that change was lost, and the server logged it.

## 2027-01-07, second review, at acd0d72
One bug was found.

### Bug: a scan takes far more from a ready group's proposal than it needs
NOTES.md says that a scan "takes only what it needs", and that a restore "takes the rest as its
proposal would". The ticket for `restore` asked for both. No scan loses a channel by this, but a ready
group can be offered none of its channels where it could keep nearly all. On a fresh server:

    node w 1 3200
    node x 10 32000
    (set up a: dishes 0-1, channels 0-10, 10ms. Configure it and scan.)
    fail x
    accept a 1
    node y 9999 99999
    (set up b: dishes 2-6, channels 0-720, 8s. Configure it.)
    node p 9999 28800
    node q 10 99999
    fail y
    restore a

- **Right answer:** `proposal b keep 720 of 721 drop 720`. The one channel of b on q makes room for
  all ten of a's. It's what a's proposal takes: leave out `fail x` and `accept a 1`, and end with
  `fail x` in place of `restore a`, and b is offered 720.
- **What it did:** `show b` has `proposal b keep 0 of 721 drop 0-720`. The restore took that channel
  on q, and all 720 on p as well. `nodes` shows q at `processing 1/10`, with room for the nine that
  were put on p. `propose b` doesn't help. If q is added before p, b keeps 720.

A scan's proposal can do it too. On a fresh server, add `node x 12 38400`, and scan with a (dishes
0-1, channels 0-11, 10ms). Add `node y 9999 99999`, and configure b (dishes 2-6, channels 0-880, 8s).
Then send `node p 9999 35200`, `node q 10 99999`, `fail y` and `fail x`.

- **Right answer:** b keeps 720 of 881, with ten of a's channels on q and two on p. That's the answer
  if q is added before p.
- **What it did:** `proposal b keep 0 of 881 drop 0-880`. It put 11 on p and one on q, so a holds room
  that it took from b while room for nine of its channels stands spare on q. Neither `propose a` nor
  `propose b` helps.

### For the owner to decide
README.md or NOTES.md allows each of these, so none counts as a bug.

1. **A node that's added to save a scan can go to a proposal that needed nothing.** With
   `node x 8 99999`, a (dishes 0-1, channels 0-3, 1s) and then b (dishes 2-3, channels 0-3, 100ms) are
   scanning. After `node y 4 128` and `fail x`, a is offered 4 of 4 on y, and b none. `node z 5 9999`
   has room for all of b, but a's proposal moves there and leaves y empty, so b is offered 1 of 4.
   Should a proposal that keeps every channel stay where it is? This is close to the first review's
   third gap, but here the proposals were already well placed.
2. **The console can't be told that a node in use has less capacity.** With `node x 8 9999`, a (dishes
   0-1, channels 0-7, 1s) is scanning. After `fail x`, `node z 40 9999` is typed for `node z 4 9999`.
   The correction gets `ERR node-in-use`, though only a proposal holds the room, and `accept a 8` then
   gives z twice what it can really take. Before that accept, `fail z`, the correction and
   `recover z` work, but nothing says so. After it, or when a node loses half of its hardware, the
   lower limit is refused even once the node has failed, until the owners move their groups off it.
   Adding it again under another name works, but uses up one of the 256 nodes for good. Should a lower
   limit prompt a proposal, as a failure does?
3. **What a ready group loses to a scan depends on the order in which nodes were added.** With
   `node x 1 9999`, a (dishes 0-1, channel 0, 100ms) is scanning. Add `node y 160 9999`, and configure
   b (dishes 2-3, channels 0-159, 8s). After `node p 999 320`, `node q 80 9999`, `fail y` and
   `fail x`, b is offered 80 of 160. With q added before p, it's 159. Unlike in the bug, the scan uses
   all that it takes. Should it take where that costs the fewest channels?

### What was tried
- **Who gets the room,** which is only tested. 830,000 random commands among up to five groups with
  unequal loads, checking the order of turns, who lost room to whom, and whether it was needed. No
  scan lost more than the failed node carried, and no ready group lost room except to a scan. About 40
  commands looked out of turn or wasteful. The ten that were read came from packing groups whose
  channels differ in size. The bug's inputs were built by hand.
- **Size.** 30 rounds with 64 groups of 65,536 channels, half of the rounds with unequal loads, and
  with 130 or all 256 nodes down at once. The slowest command took 0.3 s, the server stayed near 30 MB
  and its data under 8 MB, and every group was the same after a kill.
- **Long sessions.** 400 s of silence with and without notices, blank lines, slow typing, and lines
  left unfinished while notices arrived. 8,000 lines sent at once at the largest size, and clients
  that hang up without reading. Memory grew by 1 MB over 500,000 queries and 10,000 sessions.
- **Starting.** Missing, repeated and odd `OPERATORS`, and `--data` naming a file, a folder with other
  files in it, or one inside another server's. A token with a space in it is accepted at startup, but
  `login` with it gives `ERR usage`.
