// What can be wrong with a chamber's file, and how the office is told.
import json
import ./chamber { Places, max_places, max_strength }

pub type Mistake =
  | malformed(json.Error)
  | no_strength
  | too_much_strength
  | too_many_places
  | listed_twice(Text)
  | unknown_in_promise(kind: Kind, name: Text)
  | promised_twice(party: Text, committee: Text)
  | empty_government
  | unknown_in_government(kind: Kind, name: Text)
  | twice_in_government(kind: Kind, name: Text)
  | appointed_but_not_sitting(committee: Text)
  | unknown_in_record(committee: Text, party: Text)
  | twice_in_record(committee: Text, party: Text)
  | record_does_not_add_up(committee: Text, size: Places)

pub type Kind = party | committee

pub Mistake is Shown {
  fn text(self) -> LogLine {
    match self {
      :malformed(error) => "{error}"
      :no_strength => "no party has any strength"
      :too_much_strength => "the strengths add up to more than {max_strength}"
      :too_many_places => "the committees have more than {max_places} places in all"
      :listed_twice(name) => "{name} is listed twice"
      :unknown_in_promise(kind, name) =>
        "a promise names the {kind.name} {name}, which isn't listed"
      :promised_twice(party, committee) => "{party} has two promises on {committee}"
      :empty_government => "the government has no parties"
      :unknown_in_government(kind, name) =>
        "the government names the {kind.name} {name}, which isn't listed"
      :twice_in_government(kind, name) => "the government names the {kind.name} {name} twice"
      :appointed_but_not_sitting(committee) =>
        "the committee {committee} has appointed places, but isn't marked as sitting"
      :unknown_in_record(committee, party) =>
        "the appointed places on {committee} name the party {party}, which isn't listed"
      :twice_in_record(committee, party) =>
        "the appointed places on {committee} name the party {party} twice"
      :record_does_not_add_up(committee, size) =>
        "the appointed places on {committee} don't add up to its size of {size}"
    }
  }
}
