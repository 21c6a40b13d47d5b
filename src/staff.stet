// The offices and their reviewers. Every node has the same roster, and it never changes.
import ./clock { Shift }

pub type OfficeId = index of Roster.offices
pub type ReviewerId = index of Roster.reviewers

pub data Reviewer {
  name: Text,
  office: OfficeId,
  languages: List<Text>,
  specialties: List<Text>,
  shift: Shift = Shift {},
}

pub data Roster { offices: List<Text> = [], reviewers: List<Reviewer> = [] }

pub fn Roster.office_ids(self) -> List<OfficeId> {
  List.filled_by(@offices.size, at => OfficeId(at))
}

pub fn Roster.reviewer_ids(self) -> List<ReviewerId> {
  List.filled_by(@reviewers.size, at => ReviewerId(at))
}

pub fn Roster.office_of(self, id: ReviewerId) -> OfficeId { @reviewers[id].office }

// One item on an app's checklist.
pub data Check {
  name: Text,
  language: Text,
  specialty: Text,
  covers: List<Text>,  // The parts of the app that it looks at.
  minutes: Int,        // How long one opinion takes.
  needs_second_opinion: Bool = false,
}

pub fn Roster.is_qualified(self, id: ReviewerId, check: Check) -> Bool {
  reviewer = @reviewers.get(Int(id)) else return false
  reviewer.languages.has(check.language) and reviewer.specialties.has(check.specialty)
}

test "a reviewer needs both the language and the specialty" {
  var roster = Roster { offices: ["lisbon"] }
  office = OfficeId.at(roster.offices, 0)
  roster.reviewers.push(Reviewer {
    name: "ana",
    office,
    languages: ["pt", "en"],
    specialties: ["privacy"],
  })

  ana = ReviewerId.at(roster.reviewers, 0)
  check = Check {
    name: "policy",
    language: "en",
    specialty: "privacy",
    covers: ["sdk"],
    minutes: 30,
  }

  expect roster.is_qualified(ana, check)
  expect not roster.is_qualified(ana, Check { ..check, language: "ja" })
  expect not roster.is_qualified(ana, Check { ..check, specialty: "payments" })
}
