// What it means for a parcel to have been accepted, and for two parcels to be counted together.
part of gathering

spec fn Gathering.has(self, parcel: Parcel) -> Bool {
  @has_parts(parcel.parts) and @has_places(parcel)
}

spec fn Gathering.has_parts(self, names: [Text]) -> Bool {
  every name in names { @parts.has(appearance.plain(name)) }
}

spec fn Gathering.has_places(self, parcel: Parcel) -> Bool {
  every place in parcel.places {
    is_entered(@entered, place) and (@finished.has(place) or not is_finished(@schema, parcel))
  }
}

spec fn Gathering.is_merged(self, part_name: Text) -> Bool {
  any _, batch in @batches { batch.merged.parts.has(part_name) }
}

spec fn has_parts_of(parcel: Parcel, batch: Batch) -> Bool {
  every name in batch.merged.parts { parcel.parts.has(name) }
}

spec fn is_entered(entered: Map<Place, File>, place: Place) -> Bool {
  every larger: Place {
    if is_inside(place, larger) { entered.has(larger) }
  }
}

spec fn is_finished(schema: Schema, parcel: Parcel) -> Bool {
  parcel.summary.finished_to <= schema.level_count()
}

// A place counts as inside itself.
spec fn is_inside(place: Place, larger: Place) -> Bool {
  1 <= larger.size <= place.size and place[..larger.size] == larger
}

spec fn share_no_part(a: [Text], b: [Text]) -> Bool {
  every one in a {
    every other in b { appearance.plain(one) != appearance.plain(other) }
  }
}

// `other` has no rows in any place that `parcel` has finished.
spec fn stays_out_of(schema: Schema, other: Parcel, parcel: Parcel) -> Bool {
  not is_finished(schema, parcel) or every closed in parcel.places {
    every place in other.places { not is_inside(place, closed) }
  }
}
