// Brings parcels together, and refuses any that can't be counted with the others.
import ./parcels { Parcel }
import ./spellings

// `parts` has each part's name and file, by the name's plain form.
pub type Gathering { merged: Parcel?, parts: Map<Text, Part> = Map() }

type Part { name: Text, file: Text }

pub data Conflict { message: Text }

pub fn Gathering.new() -> Gathering { Gathering { merged: none } }

pub fn Gathering.add(edit self, take parcel: Parcel, file: Str) {
  @add_parts(parcel.parts, file)
  if edit @merged is some(merged) { merged.merge(parcel) } else { @merged = parcel }
}

fn Gathering.add_parts(edit self, names: [Text], file: Str) {
  for name in names {
    plain_name = spellings.plain(name)
    if @parts.get(plain_name) is some(earlier) {
      spelled = if earlier.name == name {
        ""
      } else {
        ", as \"{spellings.revealed(earlier.name)}\""
      }

      fail Conflict {
        message: "{file}: the part \"{spellings.revealed(name)}\" is already in {earlier.file}{spelled}",
      }
    }

    @parts[plain_name] = Part { name, file }
  }
}

// Returns one parcel of all the parts.
pub fn Gathering.combine(take self) -> Parcel {
  (take @merged) else panic("a command has at least one summary")
}
