// Each jurisdiction's deadlines, and the agencies that they bind.
import json { Json }
import ./calendar { Calendar, Period }

pub type Name = Text where not it.is_blank(), "can't be blank"

// How long an agency or an appeal body has to decide, or an agency to send what it has granted.
pub data Terms {
  within: Period,
  extend_by: Period?,  // the most that extensions can add in all, if any are allowed
  silence_is_refusal: Bool = true,
}

// How long the requester has to appeal. It has no default, since "no limit" is a dangerous guess.
pub type Window = within(Period) | no_limit

pub Window is Shown, FromText {
  misfit = `must be "no limit", or like "20 working days", "30 days", "4 weeks" or "2 months"`

  fn text(self) -> Text {
    if self is :within(period) { "{period}" } else { "no limit" }
  }

  fn read(text: Str) -> Window? {
    if text == "no limit" { :no_limit } else { :within(try Period.read(text)) }
  }
}

// A level of appeal, such as an internal review, an ombudsman or a court.
pub data Level {
  body: Name,
  file_within: Window,
  file_after_silence: Window?,  // if that differs from file_within
  answer: Terms?,               // how long the body has to rule, if it has a limit
}

// An event picks out a level by its body's name.
pub type Levels = List<Level>
  where it.all(level => it.count(other => other.body == level.body) == 1), "can't name a body twice"

// What a question or a fee demand does to the agency's clock. One that pauses or restarts it stops
// it until the requester has replied.
pub type Effect = runs_on | pauses | restarts

pub data DemandRule {
  clock: Effect = :runs_on,
  reply_within: Period?,  // how long the requester has to reply or to pay
}

pub data Jurisdiction {
  name: Name,
  agencies: List<Name>,
  calendar: Calendar = Calendar {},
  answer: Terms,
  produce: Terms? = none,  // how long an agency has to send records that it has granted
  clarification: DemandRule = DemandRule { reply_within: none },
  fee: DemandRule = DemandRule { reply_within: none },
  transfer_restarts_clock: Bool = false,  // between two of its own agencies
  appeals: Levels,                        // from the lowest level to the highest
}

pub Jurisdiction is Json

internal fn Jurisdiction.time_to_produce(self) -> Terms { @produce else @answer }

pub spec fn Jurisdiction.binds(self, agency: Str) -> Bool {
  any name in @agencies { name == agency }
}

data RulesFile is Json { jurisdictions: List<Jurisdiction> }

pub type Rulebook {
  pub readonly jurisdictions: List<Jurisdiction>,
  index_by_agency: Map<Text, Size>,
}
  // An agency is looked up under the one jurisdiction that lists it.
  claim indexes(@index_by_agency, @jurisdictions)

spec fn indexes(index_by_agency: Map<Text, Size>, jurisdictions: [Jurisdiction]) -> Bool {
  (every name, index in index_by_agency {
    index < jurisdictions.size and jurisdictions[index].binds(name)
  })
    and every index, jurisdiction in jurisdictions {
      every name in jurisdiction.agencies { index_by_agency.get(name) == index }
    }
}

pub data RepeatedAgency { name: Text }

pub RepeatedAgency is Shown {
  fn text(self) -> Text { "the agency \"{@name}\" is listed twice" }
}

pub fn Rulebook.new(take jurisdictions: List<Jurisdiction>) -> Rulebook fails RepeatedAgency {
  claim if succeeds { identical(result.jurisdictions, old jurisdictions) }

  var index_by_agency = Map<Text, Size>()
  for index, jurisdiction in jurisdictions {
    for name in jurisdiction.agencies {
      if index_by_agency.has(name) { fail RepeatedAgency { name } }
      index_by_agency[name] = index
    }
  }

  Rulebook { jurisdictions, index_by_agency }
}

// Reads a rules file. An unknown field is refused, since a misspelled rule would move a deadline.
pub fn read(source: [u8]) -> Rulebook {
  Rulebook.new(json.decode_strict<RulesFile>(source).jurisdictions)
}

pub fn Rulebook.has(self, agency: Str) -> Bool { @index_by_agency.has(agency) }

// Returns the rules that bind an agency, which has to be one that the rulebook `has`.
internal fn Rulebook.of(self, agency: Str) -> read Jurisdiction {
  claim result.binds(agency)
  claim every jurisdiction in @jurisdictions {
    if jurisdiction.binds(agency) { identical(result, jurisdiction) }
  }

  index = @index_by_agency.get(agency) else panic("a request's agencies are checked first")
  @jurisdictions[index]
}

pub spec fn Rulebook.are_peers(self, agency: Str, other: Str) -> Bool {
  any rules in @jurisdictions { rules.binds(agency) and rules.binds(other) }
}

internal fn Rulebook.share_jurisdiction(self, agency: Str, other: Str) -> Bool {
  claim if @are_peers(agency, other) { result }

  @index_by_agency.get(agency) == @index_by_agency.get(other)
}
