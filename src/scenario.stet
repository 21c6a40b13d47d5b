// Everything that a simulation is given: the staff, the apps, the network and what happens when.
import ./case_file { AppId }
import ./clock { Minute }
import ./docket { CheckId, Verdict }
import ./network { Conditions }
import ./staff { Check, OfficeId, ReviewerId, Roster }

// Something that reviewers will object to. A list that's none stands for all.
pub data Flaw { check: CheckId, seen_by: List<ReviewerId>? = none, builds: List<Int>? = none }

pub data App { name: Text, checks: List<Check> = [], flaws: List<Flaw> = [] }

pub fn App.verdict(self, check: CheckId, reviewer: ReviewerId, build: Int) -> Verdict {
  is_flawed = @flaws.any(flaw => {
    flaw.check == check
      and (flaw.seen_by?.has(reviewer) else true)
      and (flaw.builds?.has(build) else true)
  })

  if is_flawed { :objection } else { :pass }
}

pub type Action =
  | submit(AppId, to: OfficeId)
  | build(AppId, changed: List<Text>)
  | appeal(AppId)
  | leave(ReviewerId)
  | come_back(ReviewerId)
  | silence(OfficeId)
  | slow(OfficeId, minutes: Int)
  | restore(OfficeId)

pub data Cue { at: Minute, action: Action }

pub data Scenario {
  network: Conditions = Conditions {},
  roster: Roster = Roster {},
  apps: List<App> = [],
  timeline: List<Cue> = [],  // In order of time. Each app is submitted once, before its other cues.
  is_sharing: Bool = false,  // Whether the offices follow the rules of --share.
}

pub fn Scenario.app(self, id: AppId) -> edit App { @apps[Int(id)] }
