// What other projects get from this library. The work is done in src/.
pub module

import json
import time { Date }
import ./src/appeal
import ./src/calendar
import ./src/deadline
import ./src/history
import ./src/remark
import ./src/report
import ./src/rulebook
import ./src/standing
import ./src/track

// Reads a rules file.
pub fn read_rules(source: [u8]) -> Rulebook fails json.Error | RepeatedAgency {
  rulebook.read(source)
}

// Reads a history file.
pub fn read_history(source: [u8]) -> List<Request> fails json.Error { history.read(source) }

// Returns where every item stands at the end of the day `on`, in the order of the requests and
// their items. It warns of the rights that lapse, and the replies and fees that are due, within
// `warning_days`.
pub fn assess(
  book: Rulebook,
  requests: [Request],
  on: Date,
  warning_days: Size = standing.default_warning_days,
) -> Standing fails Mistake {
  // So all that's proved of that function holds of this one.
  claim if succeeds { result == standing.assess(book, requests, on, warning_days) }

  standing.assess(book, requests, on, warning_days)
}

// Writes a standing for people to read.
pub fn write_report(result: Standing) -> Text { report.write(result) }

// The rules
pub type Rulebook = rulebook.Rulebook
pub type Jurisdiction = rulebook.Jurisdiction
pub type Name = rulebook.Name
pub type Terms = rulebook.Terms
pub type Level = rulebook.Level
pub type Levels = rulebook.Levels
pub type Window = rulebook.Window
pub type DemandRule = rulebook.DemandRule
pub type Effect = rulebook.Effect
pub type RepeatedAgency = rulebook.RepeatedAgency
pub type Calendar = calendar.Calendar
pub type Period = calendar.Period
pub type Count = calendar.Count
pub type Unit = calendar.Unit
pub type Weekday = calendar.Weekday
pub type Weekend = calendar.Weekend

// The history
pub type Request = history.Request
pub type Item = history.Item
pub type Items = history.Items
pub type Event = history.Event
pub type ItemIds = history.ItemIds
pub type Act = history.Act
pub type Extension = history.Extension
pub type Question = history.Question
pub type Fee = history.Fee
pub type Transfer = history.Transfer
pub type Delivery = history.Delivery
pub type Granted = history.Granted
pub type Promise = history.Promise
pub type Decision = history.Decision
pub type Outcome = history.Outcome
pub type AppealName = history.AppealName
pub type AppealExtension = history.AppealExtension
pub type Ruled = history.Ruled
pub type RulingOutcome = history.RulingOutcome
pub type Mistake = history.Mistake
pub type MistakeKind = history.MistakeKind

// The standing
pub type Standing = standing.Standing
pub type Warning = standing.Warning
pub type Chase = standing.Chase
pub type Owed = standing.Owed
pub type RequestStanding = standing.RequestStanding
pub type ItemStanding = standing.ItemStanding
pub type Status = standing.Status
pub type Wait = standing.Wait
pub type PendingAppeal = standing.PendingAppeal
pub type EventRemark = standing.EventRemark
pub type Right = appeal.Right
pub type Subject = appeal.Subject
pub type Ground = appeal.Ground
pub type ClockState = deadline.ClockState
pub type Remark = remark.Remark
pub type Grant = track.Grant
pub type Demand = track.Demand
pub type DemandKind = track.DemandKind
pub type Arrival = track.Arrival
pub type Ruling = track.Ruling
