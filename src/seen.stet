// What one session has been told of the waiting proposals.
//
// An accept names a proposal by its count. That's enough until the session has been told of two
// with the same count and different channels, since it may not have read the notice of the second.
// This goes by the lines that were sent, so it covers every reply that lists a proposal.
import sha256

pub type Seen { groups: Map<Text, History> = Map() }

// One group's proposals, from the last that a reply listed. A session that only watches may be told
// of hundreds of long lines, so this keeps a digest of the line for each count.
data History { digests: Map<Text, [u8; 32]> = Map(), is_stale: Bool = false }

pub fn Seen.new() -> Seen { Seen {} }

// A reply that lists a proposal takes the place of all that was said of it before.
pub fn Seen.note_reply(edit self, reply: Str) {
  for line in reply.lines() {
    if line.starts_with("  proposal ") {
      _ = @groups.swap_remove(group_in(line))
      @note(line.trim())
    }
  }
}

// These are the lines that the notices now stand at, by group. Any other proposal is settled.
pub fn Seen.note_notices(edit self, proposals: Map<Text, Text>) {
  @groups.retain((name, _) => proposals.has(name))
  for _, line in proposals { @note(line) }
}

// Whether the session has to look again before it can accept the proposal with this line.
pub fn Seen.is_stale(self, line: Str) -> Bool {
  history = @groups.get(group_in(line)) else return false
  history.is_stale
    or (history.digests.get(count_in(line)) is some(digest) and digest != sha256.sha256(line))
}

fn Seen.note(edit self, line: Str) {
  is_stale = @is_stale(line)
  edit history = @groups.get_or_insert(group_in(line), History {})
  history.is_stale = is_stale
  history.digests[count_in(line)] = sha256.sha256(line)
}

// A line is "proposal GROUP keep COUNT of CHOSEN drop CHANNELS".
fn group_in(line: Str) -> Str { line.words().get(1) else panic("a proposal names its group") }

fn count_in(line: Str) -> Str { line.words().get(3) else panic("a proposal has a count") }
