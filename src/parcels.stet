// A parcel is what a summary file holds: a summary, and what's needed to check it against others.
import bytes { Bytes }
import sha256
import ./copies { CopiedFile, RowFiles }
import ./fingerprints { Fingerprint }
import ./plan { Plan }
import ./results { Results }
import ./rows { Row }
import ./spellings { KeptName }
import ./summary { Memo, Summary }
import ./syntax { Depth }
import ./values { Value }

// A place's name, after those of the larger places that it's in.
pub type Place = List<Value>

pub data Parcel {
  formulas: Fingerprint,
  summary: Summary,
  parts: List<Text>,
  places: Set<Place>,  // The finished places, or else the smallest ones.

  // The names that could clash and aren't in `places`: each label's, and the spellings that `read`
  // lines have replaced in the rows. They share a set because its order is part of the file.
  other_names: Set<KeptName>,
  row_files: RowFiles = Map(),
}

Parcel is Bytes {
  is_saved = true
  other_names as "labels"
}

pub type Fault = not_a_summary | damaged | other_formulas

// A file is this line, the parcel, and a checksum of both. Tables are known by their positions in
// the plan, so raise the number if the compiler ever makes another plan of the same formulas.
const heading = "tallies summary 1\n"
pub const heading_size = heading.size
const checksum_size = 32

// Starts a part, with no rows yet.
pub fn Parcel.new(plan: Plan, formulas: Fingerprint, name: Str) -> Parcel {
  Parcel {
    formulas,
    summary: Summary.empty(plan),
    parts: [name],
    places: Set(),
    other_names: Set(),
  }
}

pub fn Parcel.add_rows(edit self, edit memo: Memo, added: [Row]) {
  claim @parts == old @parts and every place in old @places { @places.has(place) }
  claim every row in added { @places.has(row[..memo.plan.schema.level_count()]) }

  @summary.merge(summary.summarize(edit memo, added))
  levels = memo.plan.schema.level_count()
  for row in added {
    @places.add(row[..levels])
    for column in levels..row.size {
      if row[column] is :text(_) { @other_names.add((column, row[column])) }
    }
  }
}

// Returns the files of rows that are in both.
pub fn Parcel.merge(edit self, other: Parcel) -> List<CopiedFile> {
  claim @parts == old @parts + other.parts
  claim every place: Place {
    @places.has(place) == ((old @places).has(place) or other.places.has(place))
  }

  @summary.merge(other.summary)
  @parts.extend(other.parts)
  @places.add_all(other.places)
  @other_names.add_all(other.other_names)
  other.row_files.filter_map((hash, file) => copies.add(edit @row_files, hash, file))
}

// Finishes the places of this depth, and forgets what's inside them. Any other parcel with rows
// there is refused, so their names can't clash, and no file of their rows can be counted again.
pub fn Parcel.finish(edit self, plan: Plan, depth: Depth, edit published: Results) {
  claim @parts == old @parts and @summary.finished_to == min(depth, old @summary.finished_to)
  claim every place in old @places {
    @places.has(if depth < old @summary.finished_to { place[..depth] } else { place[..] })
  }

  if depth >= @summary.finished_to { return }

  @summary.finish(plan, depth, edit published)
  var larger = Set<Place>()
  for place in @places { larger.add(place[..depth]) }
  @places = larger
  @row_files.clear()
  levels = plan.schema.level_count()
  @other_names.retain(((column, _)) => column < depth or column >= levels)
}

pub fn Parcel.pack(self) -> List<u8> {
  var file = copy heading.bytes
  bytes.encode_to(self, edit file)
  checksum = sha256.sha256(file)
  file.extend(checksum)
  file
}

// A summary may be cut short anywhere, even at its very start. Only `heading_size` bytes matter.
pub fn begins_as_summary(file: [u8]) -> Bool {
  file.starts_with(heading) or heading.bytes.starts_with(file)
}

pub fn unpack(file: [u8], formulas: Fingerprint) -> Parcel {
  // The checksum covers every other byte, and the parcel is read from just those.
  claim if succeeds {
    checked = file.size - checksum_size
    heading.size <= checked
      and sha256.sha256(file[..checked]) == file[checked..]
      and bytes.try_decode<Parcel>(file[heading.size..checked]) == result
  }

  claim if succeeds { result.formulas == formulas }

  if not begins_as_summary(file) { fail Fault.not_a_summary }

  end = file.size - checksum_size
  if end < heading.size or sha256.sha256(file[..end]) != file[end..] { fail Fault.damaged }
  parcel = bytes.try_decode<Parcel>(file[heading.size..end]) else fail Fault.not_a_summary
  if parcel.formulas != formulas { fail Fault.other_formulas }
  parcel
}
