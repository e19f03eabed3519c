# Reviews

## 2027-01-07, at fb298ac
No bug was found.

### For the owner to decide
README.md or NOTES.md names each of these, so none counts as a bug, but each could cost an observer
channels. The first two begin as the ticket's cases do: `node x 4 9999`, `node y 4 9999`, and group a
(dishes 0-1, channels `0-3:2 4-7:1`, 1s) is scanning.

1. **An `accept` can take a loss that its session was never shown.** Ann's `fail y` gives
   `proposal a keep 4 of 8 drop 0-3`. Her second session sends `rank a 0-3:1 4-7:2`, and the first
   then sends `accept a 4` before it has read the new notice. The reply is `OK ... dropped 4`, and
   4-7 are gone, not 0-3. A count that has changed gives `ERR stale-proposal`, but channels that have
   changed give no refusal, and the reply doesn't list them. Should that `accept` be refused?
2. **A later failure can keep the worst rank while the best stays dropped.** After `fail y`,
   `accept a 4`, `rank a 0-3:1 4-7:9` and `node z 2 9999`, channels 0-1 are shown as restorable.
   `fail x` then gives `proposal a keep 2 of 8 drop 0-3,6-7`, which moves 4-5, of rank 9, into that
   room on z, and no channel of rank 1 is kept. With the same ranks given by `channels`, 0-1 would be
   the ones kept, and the ticket says that new ranks count just as those do. Nothing trades a kept
   channel for a dropped one during a scan. This is the open question in NOTES.md.
3. **A scan can lose every channel when all would fit.** With `node x 8 99999`, a (dishes 0-1,
   channels 0-3, 1s) and then b (dishes 2-3, channels 0-3, 100ms) are scanning. Add `node y 4 9999`
   and `node z 4 128`. `fail x` gives `proposal b keep 0 of 4`, since a takes y, the only node that
   suits b. Node z stands empty and could carry all of a. `propose b` doesn't help, and `accept b 0`
   ends the scan. Should a proposal move aside when that costs it nothing?

### What was tried
- **Rules.** 78,000 random commands from two operators, with restarts, against a separate checker of
  each channel's node and rank, the loads, proposals, restores and notices.
- **Older data.** 180 more runs that began on one of three earlier builds, including the first. Going
  back to the build before `rank` works, or is refused with exit 2 if a dropped channel outranks a
  kept one.
- **Size.** 50 rounds of `fail`, `rank`, `accept`, `recover` and `restore`, with 64 groups of 65,536
  channels on 256 nodes and up to 64 nodes down at once. Commands took a quarter of a second at most
  in the last 39 rounds, when the plans were most split up.
- **Sessions.** Strangers, 60 wrong tokens, 900 silent connections, a client that never reads, odd
  numbers and bytes, and lines that were too long, cut off or left unfinished.
- **Saving.** 40 kills and stops under eight sessions that were changing ranks, a write that the disk
  refused, a folder replaced while in use, and a second server through a link (exit 3). Each data
  file was cut short, altered and removed. The server then had all of its data, or refused to start
  (exit 4). The exception was a log cut inside its last change after a kill, which looks like a torn
  write: that change was lost, and the server logged it.
