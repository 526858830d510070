// Settles what one picture shows, from all the labels that people have ever given it.
import json { Json }

// The species in a picture, sorted and each named once, so that equal answers compare as equal.
// It's empty for a picture with no animal.
pub type Answer = List<Text>

pub type Role = volunteer | expert

pub Role is Json

// Someone who changes their mind adds another label. `answer` is none if they can't tell.
pub data Label { id: Int, person: Text, role: Role, at: Moment, answer: Answer? }

// All the labels that each picture has been given, by its id.
pub type LabelsByPicture = Map<Text, List<Label>>

// The fewest volunteers who can settle a picture.
pub type Quorum = Int where it >= 1

// A vague name, such as "mustelid", doesn't say which species a picture shows.
pub data Rules { quorum: Quorum, vague: List<Text> = [] }

// The id decides between labels of the same instant, so the order of arrival never matters.
fn Label.is_after(self, other: Label) -> Bool {
  claim result == is_later(self, other)

  (@at, @id) > (other.at, other.id)
}

spec fn is_later(label: Label, other: Label) -> Bool {
  label.at > other.at or (label.at == other.at and label.id > other.id)
}

spec fn is_latest_of_its_person(label: Label, labels: [Label]) -> Bool {
  labels.has(label) and every other in labels {
    if other.person == label.person { not is_later(other, label) }
  }
}

spec fn is_latest_ruling(label: Label, labels: [Label]) -> Bool {
  labels.has(label) and label.role is :expert and every other in labels {
    if other.role is :expert { not is_later(other, label) }
  }
}

fn latest_ruling(labels: [Label]) -> Label? {
  claim (result is none) == every label in labels { label.role is :volunteer }
  claim if result is some(ruling) { is_latest_ruling(ruling, labels) }

  var latest: Label? = none
  for label in labels {
    if label.role is :volunteer { continue }
    if latest is some(ruling) and not label.is_after(ruling) { continue }
    latest = label
  }

  latest
}

fn latest_by_person(labels: [Label]) -> Map<Text, Label> {
  // Everyone who gave a label has one entry, and it's their latest.
  claim every label in labels { result.has(label.person) }
  claim every person, label in result {
    label.person == person and is_latest_of_its_person(label, labels)
  }

  var latest = Map<Text, Label>()
  for label in labels {
    if latest.get(label.person) is some(known) and not label.is_after(known) { continue }
    latest[label.person] = label
  }

  latest
}

spec fn is_agreed(answer: Answer, votes: [Answer], quorum: Int) -> Bool {
  backers = votes.count(vote => vote == answer)
  backers >= quorum and 3 * backers >= 2 * votes.size
}

fn agreed_answer(votes: [Answer], quorum: Quorum) -> Answer? {
  claim if result is some(answer) { is_agreed(answer, votes, quorum) }
  claim if result is none {
    every vote in votes { not is_agreed(vote, votes, quorum) }
  }

  for answer in votes {
    backers = votes.count(vote => vote == answer)
    if backers >= quorum and 3 * backers >= 2 * votes.size { return answer }
  }

  none
}

fn votes(labels: [Label]) -> List<Answer> {
  // An answer has one vote for each person whose latest label gives it.
  claim every answer: Answer {
    result.count(vote => vote == answer)
      == latest_by_person(labels).values().count(label => label.answer == answer)
  }

  claim result.size == latest_by_person(labels).values().count(label => label.answer is not none)
  claim every vote in result {
    any label in labels {
      label.answer == vote and is_latest_of_its_person(label, labels)
    }
  }

  latest = latest_by_person(labels).values()
  var answers = List<Answer>()
  for i, label in latest {
    invariant every answer: Answer {
      answers.count(vote => vote == answer) == latest[..i].count(done => done.answer == answer)
    }

    if label.answer is some(answer) { answers.push(answer) }
  }

  answers
}

pub fn winning_answer(labels: [Label], quorum: Quorum) -> Answer? {
  // An expert's ruling overrides the vote, even a ruling that the picture can't be made out.
  claim if labels.any(label => label.role is :expert) {
    any ruling in labels { is_latest_ruling(ruling, labels) and result == ruling.answer }
  } else {
    result == agreed_answer(votes(labels), quorum)
  }

  // An answer that its author has since changed never wins.
  claim if result is some(answer) {
    any label in labels {
      label.answer == answer
        and (is_latest_ruling(label, labels) or is_latest_of_its_person(label, labels))
    }
  }

  if latest_ruling(labels) is some(ruling) { return ruling.answer }
  agreed_answer(votes(labels), quorum)
}

// Why a picture still needs review.
pub type Holdup = ruling | vague | too_few | split

pub type Status = settled(Answer) | unsettled(Holdup)

// Returns what the picture shows, or why it still needs review.
pub fn settle(labels: [Label], rules: Rules) -> Status {
  // Vague names have no say in which answer wins, and no other answer takes a vague one's place.
  spec winner = winning_answer(labels, rules.quorum)
  claim if winner is some(answer) and every name in rules.vague { not answer.has(name) } {
    result == :settled(answer)
  } else {
    result is :unsettled(_)
  }

  won = winning_answer(labels, rules.quorum)
  if won is some(answer) and not answer.any(name => rules.vague.has(name)) {
    return :settled(answer)
  }

  if labels.any(label => label.role is :expert) { return :unsettled(:ruling) }
  if won is not none { return :unsettled(:vague) }
  :unsettled(if votes(labels).size < rules.quorum { :too_few } else { :split })
}
