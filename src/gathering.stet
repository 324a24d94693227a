// Brings parcels together, and refuses any that can't be counted with the others.
import ./parcels { Duplicate, Parcel }
import ./spellings { Quotes, Spellings }
import ./syntax { Schema }
import ./values { Value }

// `parts` has each part's name and file, by the name's plain form.
pub type Gathering { merged: Parcel?, parts: Map<Text, Part> = Map(), spellings: Spellings }

type Part { name: Text, file: Text }

pub data Conflict { message: Text }

// The formulas' quoted texts were checked when each part was summarized.
pub fn Gathering.new(take schema: Schema) -> Gathering {
  Gathering { merged: none, spellings: Spellings(schema, Quotes()) }
}

// Returns the files of rows that this parcel shares with earlier ones.
pub fn Gathering.add(edit self, take parcel: Parcel, file: Str) -> List<Duplicate> {
  @add_parts(parcel.parts, file)
  add_names(edit @spellings, parcel, Frozen.of(Text(file))) catch e {
    fail Conflict { message: e.describe() }
  }

  if edit @merged is some(merged) { return merged.merge(parcel) }
  @merged = parcel
  []
}

fn Gathering.add_parts(edit self, names: [Text], file: Str) {
  for name in names {
    plain_name = spellings.plain(name)
    if @parts.get(plain_name) is some(earlier) {
      spelled = if earlier.name == name {
        ""
      } else {
        ", as \"{spellings.revealed(earlier.name)}\""
      }

      fail Conflict {
        message: "{file}: the part \"{spellings.revealed(name)}\" is already in {earlier.file}{spelled}",
      }
    }

    @parts[plain_name] = Part { name, file }
  }
}

// A place is checked as the start of a row, and a label as a row with no other name in it.
fn add_names(edit seen: Spellings, parcel: Parcel, file: Frozen<Text>) {
  for place in parcel.places { seen.add_row(place, file, none) }
  for (column, name) in parcel.labels {
    seen.add_row(List.filled(column, Value.undefined) + [name], file, none)
  }
}

// Returns one parcel of all the parts.
pub fn Gathering.combine(take self) -> Parcel {
  (take @merged) else panic("a command has at least one summary")
}
