// Brings parcels together, and refuses any that can't be counted with the others.
import ./appearance
import ./copies { CopiedFile }
import ./parcels { Parcel, Place }
import ./plan { Plan }
import ./results { Results }
import ./spellings { Origin, Quotes, Spellings }
import ./syntax { Depth, Schema }
import ./values { Value }

part proofs/gathering

// A summary's file, as it's named in a message.
type File = Frozen<Text>

pub type Gathering {
  schema: Schema,
  batches: Map<Depth, Batch> = Map(),
  parts: Map<Text, Part> = Map(),      // By their names' plain forms.
  entered: Map<Place, File> = Map(),   // The places that have rows, at every level.
  finished: Map<Place, File> = Map(),  // Those that have been finished, and not the ones in them.
  spellings: Spellings,
}

// All the parcels that are finished to one depth. No more is finished until every parcel has come.
type Batch { merged: Parcel, first_file: File }

type Part { name: Text, file: File }

pub data Conflict { message: Text }

// The formulas' quoted texts were checked when each part was summarized.
pub fn Gathering.new(schema: Schema) -> Gathering {
  Gathering { schema, spellings: Spellings(schema, Quotes()) }
}

// Returns the files of rows that this parcel shares with earlier ones.
pub fn Gathering.add(edit self, take parcel: Parcel, file: Frozen<Text>) -> List<CopiedFile> {
  // An accepted parcel is never forgotten. So however many come between them, no two share a part,
  // and neither has rows in a place that the other has finished.
  claim if succeeds { @has(old parcel) }
  claim every earlier: Parcel {
    if succeeds and (old self).has(earlier) {
      @has(earlier)
        and share_no_part(earlier.parts, (old parcel).parts)
        and stays_out_of(@schema, old parcel, earlier)
        and stays_out_of(@schema, earlier, old parcel)
    }
  }

  claim if succeeds {
    every name in (old parcel).parts { @is_merged(name) }
  }

  claim every name: Text {
    if (old self).is_merged(name) { @is_merged(name) }
  }

  claim if succeeds {
    Spellings.add_row never failed and Spellings.add_kept_name never failed
  }

  @add_parts(parcel.parts, file)
  @add_places(parcel, file)
  add_names(edit @spellings, parcel, :summary(file)) catch e {
    fail Conflict { message: e.describe() }
  }

  depth = parcel.summary.finished_to
  if edit @batches.get(depth) is some(batch) { return batch.merged.merge(parcel) }
  @batches[depth] = Batch { merged: parcel, first_file: file }
  []
}

fn Gathering.add_parts(edit self, names: [Text], file: File) {
  claim every known, _ in old @parts { @parts.has(known) }
  claim if succeeds {
    every name in names {
      @parts.has(appearance.plain(name)) and not (old @parts).has(appearance.plain(name))
    }
  }

  for name in names {
    added = Part { name, file }
    plain_name = appearance.plain(name)
    if @parts.get(plain_name) is some(earlier) { fail repeated_part(added, earlier) }
    @parts[plain_name] = added
  }
}

fn repeated_part(later: Part, earlier: Part) -> Conflict {
  (one, other) = (appearance.revealed(later.name), appearance.revealed(earlier.name))
  spelled = if one == other { "" } else { ", as \"{other}\"" }
  Conflict { message: "{later.file}: the part \"{one}\" is already in {earlier.file}{spelled}" }
}

fn Gathering.check_place(self, place: Place, is_closed: Bool, file: File) {
  claim fails
    == ((is_closed and @entered.has(place))
      or any closed, _ in @finished { is_inside(place, closed) })

  if is_closed and @entered.get(place) is some(other) { fail @reopened(place, file, other) }
  for last in 0..place.size {
    larger = place[..last + 1]
    if @finished.get(larger) is some(other) { fail @reopened(larger, other, file) }
  }
}

fn Gathering.add_places(edit self, parcel: Parcel, file: File) {
  claim every known, _ in old @entered { @entered.has(known) }
  claim every known, _ in old @finished { @finished.has(known) }
  claim if succeeds { @has_places(parcel) }
  claim if succeeds {
    every place in parcel.places {
      not (is_finished(@schema, parcel) and (old @entered).has(place))
        and every closed, _ in old @finished { not is_inside(place, closed) }
    }
  }

  is_closed = parcel.summary.finished_to < @schema.row_depth()
  for place in parcel.places { @check_place(place, is_closed, file) }
  for place in parcel.places {
    if is_closed { @finished[place] = file }
    enter(edit @entered, place, file)
  }
}

fn enter(edit entered: Map<Place, File>, place: Place, file: File) {
  claim is_entered(entered, place) and every known, _ in old entered { entered.has(known) }

  for last in 0..place.size { _ = entered.get_or_insert(place[..last + 1], file) }
}

fn Gathering.reopened(self, place: [Value], finisher: File, other: File) -> Conflict {
  (level, name) = (@schema.level_name(place.size), values.path(place).exact_text())
  Conflict {
    message: "{other}: this has rows in the {level} \"{appearance.revealed(name)}\", "
      + "which is finished in {finisher}",
  }
}

fn add_names(edit seen: Spellings, parcel: Parcel, origin: Origin) {
  for place in parcel.places { seen.add_row(place, origin) }
  for kept in parcel.other_names { seen.add_kept_name(kept, origin) }
}

// Returns one parcel of all the parts, in which the places of this depth are finished.
pub fn Gathering.combine(take self, plan: Plan, whole: Depth, edit published: Results) -> Parcel {
  // No part is left off the list, so none can be counted again later.
  claim every name: Text {
    if succeeds and (old self).is_merged(name) { result.parts.has(name) }
  }

  var batches = (take @batches).into_list()
  batches.sort_by(((depth, _)) => -depth)
  if batches is [(_, least), .., (depth, most)] and depth < whole {
    level = plan.schema.level_name(depth)
    fail Conflict {
      message: "{most.first_file} has finished each {level} and {least.first_file} hasn't, "
        + "so merging them needs --whole {level}, or a larger level",
    }
  }

  var combined = merge_upward(batches, plan, edit published)
  combined.finish(plan, whole, edit published)
  combined
}

// The batches are in order, from the least finished. Each is merged once the rest have caught up.
fn merge_upward(take batches: List<(Depth, Batch)>, plan: Plan, edit published: Results) -> Parcel {
  claim every (_, batch) in old batches { has_parts_of(result, batch) }

  var combined = batches.remove(0).1.merged
  for (depth, batch) in batches {
    combined.finish(plan, depth, edit published)
    _ = combined.merge(batch.merged)  // A finished parcel has no files of rows.
  }

  combined
}
