// Notices a file of rows that has the same bytes as an earlier one. Such a copy isn't refused,
// since equal rows may be two ballots.

pub type Hash = [u8; 32]

// `part_name` is empty for a command that doesn't count in parts.
pub data RowFile { name: Text, part_name: Text }

// The first file that had each hash.
pub type RowFiles = Map<Hash, RowFile>

pub data CopiedFile { later: RowFile, earlier: RowFile }

// Remembers the file, unless it's a copy.
pub fn add(edit known: RowFiles, hash: Hash, file: RowFile) -> CopiedFile? {
  if known.get(hash) is some(earlier) { return CopiedFile { later: file, earlier } }
  known[hash] = file
  none
}

pub fn CopiedFile.warning(self) -> Text {
  (later, earlier) = (@later.name_beside(@earlier), @earlier.name_beside(@later))
  "tallies: warning: {later} has the same bytes as {earlier}, and both are counted"
}

// Two regions may well call their files the same.
fn RowFile.name_beside(self, other: RowFile) -> Text {
  if @name == other.name and @part_name != other.part_name { return "{@name} in {@part_name}" }
  @name
}
