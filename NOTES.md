# Notes

## Open questions about the spec
- **What does a channel cost?** The spec gives no formula. We charge one unit of processing for each
  pair of different dishes, and 32 bytes of network for each pair once per averaging time. A dish
  isn't paired with itself.
- **Does a proposal take effect by itself?** We take it that the operator has to accept it. Until
  then, the failed node's channels are still assigned to it, and are shown as lost.
- **What if a new configuration doesn't fit?** We refuse all of it. Only a failure reduces coverage.
- **Does a group end with its session?** We take it that a dropped connection or a restart mustn't end
  a scan. So groups are saved, and each belongs to the operator who created it.

## What must always hold
1. Every channel that was accepted goes to exactly one node.
2. No node is given more processing or more network traffic than it can take.
3. Nothing that's done to set up another group disturbs my scan.
4. After a failure, the channels that I ranked lowest are dropped first, and no more than have to be.
5. No dish is in two groups.
6. A scan only starts once my group is configured, with all of its channels on working nodes.
7. What the console has confirmed is still so after a crash.
