// The server that has every label that anyone has given, including those they've since changed.
import json { Json }
import unicode
import web
import ./labels { Answer, Label, Role }
import ./pages

pub type SpeciesName = Text where not species_key(it).is_empty(), "can't be blank"

data LabelRecord is Json {
  id: Int,
  picture: Text,
  person: Text,
  role: Role,
  at: Moment,
  species: List<SpeciesName>?,
}

// People type "Stoat" and "stoat " for the same animal, and they shouldn't split the vote.
pub fn species_key(name: Str) -> Text { unicode.name_key(name) }

pub fn species_keys(names: [SpeciesName]) -> Answer {
  var keys = names.map(name => species_key(name)).sorted()
  keys.dedup()
  keys
}

// Returns the labels by their picture's id.
pub fn read(api: web.Client) -> Map<Text, List<Label>> {
  records = pages.read_all<LabelRecord, Int>(api, "labels", record => record.id)
  var by_picture = Map<Text, List<Label>>()
  for id, record in records {
    answer = record.species.map(names => species_keys(names))
    label = Label { id, person: record.person, role: record.role, at: record.at, answer }
    by_picture.get_or_insert(record.picture, []).push(label)
  }

  by_picture
}
