// A small staff and checklist for the tests of single modules.
import ./case_file { AppId, CaseFile }
import ./docket { CheckId, Docket, Opinion, Verdict }
import ./staff { Check, OfficeId, Post, PostId, Reviewer, ReviewerId, Roster }

pub const lisbon = OfficeId(0)
pub const tokyo = OfficeId(1)

pub const ana = ReviewerId(0)
pub const rui = ReviewerId(1)
pub const ken = ReviewerId(2)
pub const mei = ReviewerId(3)
pub const sho = ReviewerId(4)  // The only one who doesn't speak English.

pub const ana_post = PostId(0)
pub const rui_post = PostId(1)
pub const ken_post = PostId(2)
pub const mei_post = PostId(3)

pub const privacy = CheckId(0)  // It needs two opinions, and covers the part "sdk".
pub const wording = CheckId(1)  // It needs one, and covers "ui" and "text".

fn reviewer(name: Str, language: Str) -> Reviewer {
  Reviewer { name, languages: [language], specialties: ["privacy", "content"] }
}

pub fn roster() -> Roster {
  Roster {
    offices: ["lisbon", "tokyo"],
    reviewers: [
      reviewer("ana", "en"),
      reviewer("rui", "en"),
      reviewer("ken", "en"),
      reviewer("mei", "en"),
      reviewer("sho", "ja"),
    ],
    posts: [
      Post { reviewer: ana, office: lisbon },
      Post { reviewer: rui, office: lisbon },
      Post { reviewer: ken, office: tokyo },
      Post { reviewer: mei, office: tokyo },
      Post { reviewer: sho, office: tokyo },
    ],
  }
}

pub fn checklist() -> List<Check> {
  [
    Check {
      name: "privacy",
      language: "en",
      specialty: "privacy",
      covers: ["sdk"],
      minutes: 30,
      needs_second_opinion: true,
    },
    Check {
      name: "wording",
      language: "en",
      specialty: "content",
      covers: ["ui", "text"],
      minutes: 10,
    },
  ]
}

pub fn new_docket() -> Docket { Docket.new(0, checklist()) }

pub fn new_file(app: Int = 0, submitted_at: Int = 0) -> CaseFile {
  CaseFile.new(AppId(app), Docket.new(submitted_at, checklist()), lisbon)
}

pub fn opinion(
  reviewer: ReviewerId,
  check: CheckId,
  verdict: Verdict = :pass,
  version: Size = 0,
) -> Opinion {
  office = roster().posts[Int(reviewer)].office
  Opinion { check, reviewer, office, verdict, version }
}

// Opinions that finish the checklist for the first build.
pub fn all_passed() -> List<Opinion> {
  [opinion(ana, privacy), opinion(rui, privacy), opinion(ana, wording)]
}
