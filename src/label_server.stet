// The server that has every label that anyone has given, including those they've since changed.
import json { Json }
import unicode
import web
import ./labels { Answer, Label, LabelsByPicture, Role }
import ./pages

data LabelRecord is Json {
  id: Int,
  picture: Text,
  person: Text,
  role: Role,
  at: Moment,
  species: List<Text>??,  // Only a null says "can't tell", so it mustn't be left out.
} where species is not none, "a label has no species field"

// People type "Stoat" and "stoat " for the same animal, and they shouldn't split the vote.
pub fn species_key(name: Str) -> Text { unicode.name_key(name) }

pub fn species_keys(names: [Text]) -> Answer {
  // Neither the order of the names nor a repeat can split a vote.
  claim every key: Text {
    result.has(key) == names.map(name => species_key(name)).has(key)
  }

  claim every i in 1..result.size { result[i - 1] < result[i] }

  var keys = names.map(name => species_key(name)).sorted()
  keys.dedup()
  keys
}

// A blank is a slip of someone's finger, and names no animal.
fn answer_from(names: [Text]) -> Answer? {
  claim every key: Text {
    (result is some(answer) and answer.has(key)) == (key != "" and species_keys(names).has(key))
  }

  // Only an empty list is a vote for no animal. Nothing but blanks is no vote at all.
  claim (result is some(answer) and answer.is_empty()) == names.is_empty()

  // Equal answers still compare as equal.
  claim if result is some(answer) {
    every i in 1..answer.size { answer[i - 1] < answer[i] }
  }

  keys = species_keys(names).filter(key => key != "")
  if keys.is_empty() and not names.is_empty() { return none }
  keys
}

pub fn read(api: web.Client) -> LabelsByPicture {
  group_by_picture(pages.read_all<LabelRecord, Int>(api, "labels", record => record.id))
}

fn LabelRecord.label(self) -> Label {
  // Only the species' names are tidied.
  claim result.id == @id and result.person == @person and result.role == @role and result.at == @at
  claim if @species is some(some(names)) {
    result.answer == answer_from(names)
  } else {
    result.answer is none
  }

  answer = if @species is some(some(names)) { answer_from(names) } else { none }
  Label { id: @id, person: @person, role: @role, at: @at, answer }
}

fn group_by_picture(records: Map<Int, LabelRecord>) -> LabelsByPicture {
  // A picture gets every label that has its exact id, and no others.
  claim every _, record in records {
    result.get(record.picture) is some(given) and given.has(record.label())
  }

  claim every picture, given in result {
    every label in given {
      any _, record in records { record.picture == picture and record.label() == label }
    }
  }

  var labels_by_picture = LabelsByPicture()
  for _, record in records {
    labels_by_picture.get_or_insert(record.picture, []).push(record.label())
  }

  labels_by_picture
}
