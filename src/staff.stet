// The offices and their reviewers. Every node has the same roster, and it never changes.
import ./clock { Minute, Shift, is_on_duty }

pub type OfficeId = index of Roster.offices
pub type ReviewerId = index of Roster.reviewers
pub type PostId = index of Roster.posts

// A person. Skills, opinions and independence are theirs, wherever they work.
pub data Reviewer { name: Text, languages: List<Text>, specialties: List<Text> }

// A reviewer's daily shift in one office. Work is handed out, and cases are transferred, by post.
pub data Post { reviewer: ReviewerId, office: OfficeId, shift: Shift = Shift {} }

pub data Roster {
  offices: List<Text> = [],
  reviewers: List<Reviewer> = [],
  posts: List<Post> = [],  // In the order that they were declared.
}

pub fn Roster.office_ids(self) -> List<OfficeId> {
  List.filled_by(@offices.size, at => OfficeId(at))
}

pub fn Roster.post_ids(self) -> List<PostId> { List.filled_by(@posts.size, at => PostId(at)) }

pub fn Roster.office_of(self, id: PostId) -> OfficeId { @posts[id].office }

pub fn Roster.reviewer_of(self, id: PostId) -> ReviewerId { @posts[id].reviewer }

// Why someone can't have another post. An overlap names the office of the shift that's in the way.
pub type Clash = overlap(OfficeId) | same_office

pub fn Roster.clash_with(self, new: Post) -> Clash? {
  claim (result is none) == every post in @posts { are_compatible(post, new) }
  claim (result is some(:overlap(_))) == any post in @posts { are_simultaneous(post, new) }

  held = @posts.filter(post => post.reviewer == new.reviewer)
  if held.first_where(post => post.shift.overlaps(new.shift)) is some(post) {
    return :overlap(post.office)
  }

  if held.any(post => post.office == new.office) { :same_office } else { none }
}

// They'd have one person at work twice in some minute.
pub spec fn are_simultaneous(first: Post, second: Post) -> Bool {
  first.reviewer == second.reviewer and any time: Minute {
    is_on_duty(first.shift, time) and is_on_duty(second.shift, time)
  }
}

pub spec fn are_compatible(first: Post, second: Post) -> Bool {
  not are_simultaneous(first, second)
    and (first.reviewer != second.reviewer or first.office != second.office)
}

// Nobody has two shifts in one office, or two that share a minute.
pub spec fn has_no_clash(roster: Roster) -> Bool {
  every later in 0..roster.posts.size {
    every earlier in 0..later { are_compatible(roster.posts[earlier], roster.posts[later]) }
  }
}

// One item on an app's checklist.
pub data Check {
  name: Text,
  language: Text,
  specialty: Text,
  covers: List<Text>,  // The parts of the app that it looks at.
  minutes: Int,        // How long one opinion takes.
  needs_second_opinion: Bool = false,
}

pub fn Roster.is_qualified(self, id: ReviewerId, check: Check) -> Bool {
  reviewer = @reviewers.get(Int(id)) else return false
  reviewer.languages.has(check.language) and reviewer.specialties.has(check.specialty)
}

test "a reviewer needs both the language and the specialty" {
  var roster = Roster {}
  roster.reviewers.push(Reviewer { name: "ana", languages: ["pt", "en"], specialties: ["privacy"] })

  ana = ReviewerId.at(roster.reviewers, 0)
  check = Check {
    name: "policy",
    language: "en",
    specialty: "privacy",
    covers: ["sdk"],
    minutes: 30,
  }

  expect roster.is_qualified(ana, check)
  expect not roster.is_qualified(ana, Check { ..check, language: "ja" })
  expect not roster.is_qualified(ana, Check { ..check, specialty: "payments" })
}
