// What can be appealed, to whom, and until when.
import time { Date }
import ./fee_ledger { FeeNumber }
import ./rulebook { Level, Rulebook, Window }

// What the agency did that an appeal is about. That stays the same from one level to the next.
pub type Subject = silence | fee | decision

// A complaint about an agency, at one of its jurisdiction's levels of appeal. The first is level 0.
pub data Challenge { agency: Text, about: Subject, level: Size = 0 }

pub fn Challenge.next_level(self) -> Challenge { Challenge { ..self, level: @level + 1 } }

// With no agency, these two mean any.
pub fn Challenge.is_against(self, agency: Str?) -> Bool { agency is none or agency == @agency }

pub fn Challenge.is_over(self, about: Subject, agency: Str?) -> Bool {
  @about == about and @is_against(agency)
}

// What opened a right of appeal. `silence` is the agency's, and `no_ruling` is an appeal body's.
pub type Ground = silence | fee | decision | ruling | no_ruling

// Something that hasn't been appealed yet. For silence, `date` is the deadline that was missed.
pub data Grievance {
  challenge: Challenge,
  ground: Ground,
  date: Date,
  fees: List<FeeNumber> = [],  // the item's fees that it's over
}

pub data Right {
  body: Text,  // who hears the appeal
  agency: Text,
  about: Subject,
  ground: Ground,
  date: Date,
  last_day: Date?,  // none if there's no time limit
}

// The right's last day is just the one that its agency's jurisdiction sets for appeals to its body,
// counted from the right's date on that jurisdiction's calendar.
pub spec fn Right.has_legal_limit(self, book: Rulebook) -> Bool {
  any rules in book.jurisdictions {
    rules.binds(@agency) and any level in rules.appeals {
      level.body == @body and match time_to_file(level, @ground) {
        :within(period) =>
          @last_day is some(last) and rules.calendar.is_last_day(@date, period, last)
        :no_limit => @last_day is none
      }
    }
  }
}

// Only the lack of an answer or of a ruling gets the time that's set for silence.
spec fn time_to_file(level: Level, ground: Ground) -> Window {
  match ground {
    :fee | :decision | :ruling => level.file_within
    :silence | :no_ruling => level.file_after_silence else level.file_within
  }
}

// Returns the right that a grievance gives, or none if the jurisdiction has no such level.
pub fn Grievance.right(self, book: Rulebook) -> Right? {
  claim if succeeds {
    result?.body == book.of(@challenge.agency).appeals.get(@challenge.level)?.body
  }

  claim if succeeds and result is some(right) {
    right.agency == @challenge.agency
      and right.about == @challenge.about
      and right.ground == @ground
      and right.date == @date
      and right.has_legal_limit(book)
  }

  rules = book.of(@challenge.agency)
  level = try rules.appeals.get(@challenge.level)
  window = if @ground is :silence | :no_ruling {
    level.file_after_silence else level.file_within
  } else {
    level.file_within
  }

  last_day: Date? = match window {
    :within(period) => rules.calendar.last_day(@date, period)
    :no_limit => none
  }

  Right {
    body: level.body,
    agency: @challenge.agency,
    about: @challenge.about,
    ground: @ground,
    date: @date,
    last_day,
  }
}

// `Grievance.right` in a form that a claim can call. It's none if that fails.
internal fn right_of(grievance: Grievance, book: Rulebook) -> Right? {
  grievance.right(book) catch _ { none }
}

pub fn Right.has_lapsed(self, day: Date) -> Bool { @last_day is some(last) and day > last }
