// When and where a case is transferred without --share.
import ./run { Run }
import ./two_offices { one_check, trace }

test "a case travels for a second opinion, and takes the first with it" {
  expect trace(one_check.replace("1h", "1h opinions 2") + "09:00 submit maps to lisbon") == """
    09:00  build 1 is submitted to lisbon
    09:01  ana (lisbon) starts policy on build 1
    10:01  ana (lisbon) passes policy
    10:01  lisbon transfers the case to tokyo, which could start policy at day 1 12:00
    10:02  tokyo receives it, with 1 opinion and 1h02m of waiting
    12:00  ken (tokyo) starts policy on build 1
    13:00  ken (tokyo) passes policy
    13:01  build 1 is APPROVED, closed by tokyo after 4h01m
    """
}

test "an unfinished check is transferred when its reviewer leaves" {
  expect trace(one_check + "13:00 submit maps to lisbon\n13:30 leave ana") == """
    13:00  build 1 is submitted to lisbon
    13:01  ana (lisbon) starts policy on build 1
    13:30  ana (lisbon) stops policy: has left
    13:30  lisbon transfers the case to tokyo, which could start policy at day 1 13:31
    13:31  tokyo receives it, with 0 opinions and 31m of waiting
    13:31  ken (tokyo) starts policy on build 1
    14:31  ken (tokyo) passes policy
    14:32  build 1 is APPROVED, closed by tokyo after 1h32m
    """
}

test "a case moves on at the end of a shift, but not to someone who has left or can't be heard" {
  late = one_check + "15:30 submit maps to lisbon\n"
  expect trace(late).contains("15:32  ken (tokyo) starts")
  waits = trace(late + each("12:00 leave ken", "12:00 silence tokyo"))
  expect waits.contains("2 08:00  ana (lisbon) starts") and not waits.contains("transfers")
}

test "a transferred case goes ahead of younger ones that were there first" {
  others = ["first", "second"].map(name => {
    one_check.replace("maps", name).replace(" en ", " ja ") + "13:10 submit {name} to tokyo\n"
  })

  text = trace(one_check + others.join("") + "13:00 submit maps to lisbon\n13:30 leave ana")
  expect text.contains("14:11  ken (tokyo) starts policy")
}

test "an appeal travels to an office that had no part in the rejection" {
  text =
    trace(one_check + "objection policy by ana\n09:00 submit maps to lisbon\n13:00 appeal maps")
  expect text.contains("13:02  ken (tokyo) starts policy") and text.contains("APPROVED")
}

test "a case isn't sent to a shift that it would arrive too late for" {
  text = trace(one_check.replace("1h", "8h") + "network delay 5h\n04:00 submit maps to lisbon")
  expect text.contains("2 08:00  ana (lisbon) starts") and not text.contains("transfers")
}

test "a case stays where it is if another office could start no sooner" {
  third = "office austin\nreviewer joe speaks en knows privacy works 08:00-16:00\n"
  text = trace(third + one_check + "06:00 submit maps to {each("lisbon", "austin")}")
  expect text.contains("09:01  build 1 is APPROVED") and not text.contains("transfers")
}

test "a case isn't moved just because its office is busy" {
  other = one_check.replace("maps", "chess") + "12:50 submit chess to lisbon\n"
  text = trace(one_check + other + "13:00 submit maps to lisbon")
  expect text.contains("13:51  ana (lisbon) starts") and not text.contains("transfers")
}

// In the rest of this file, younger cases compete with a case called `old`.

// Six offices have shifts that begin four hours apart. Every day, an hour before its shift, each
// gets a five-hour check in its own language.
fn around_the_world(days: Int) -> Text {
  var text = ""
  for at in 0..6 {
    hours = "{(4 * at).zero_pad(2)}:00-{((4 * at + 8) % 24).zero_pad(2)}:00"
    text.add("office o{at}\nreviewer r{at} speaks en,l{at} knows x works {hours}\n")
  }

  text.add("app first\ncheck c language l0 specialty x covers p takes 5h\n")
  text.add("app old\ncheck c language en specialty x covers p takes 4h\n")
  text.add("00:00 submit first to o0\n00:30 submit old to o0\n")
  for at in 1..6 * days {
    hour = 4 * at - 1
    text.add("app a{at}\ncheck c language l{at % 6} specialty x covers p takes 5h\n")
    text.add("day {1 + hour / 24}\n{(hour % 24).zero_pad(2)}:00 submit a{at} to o{at % 6}\n")
  }

  text
}

test "a case isn't sent to someone whose younger case leaves no room for it" {
  expect Run(around_the_world(30)).printout_of("old") == """
    old
      day 1 00:30  build 1 is submitted to o0
      day 1 04:01  o0 transfers the case to o2, which could start c at day 1 08:00
      day 1 04:02  o2 receives it, with 0 opinions and 3h32m of waiting
      day 1 08:00  r2 (o2) starts c on build 1
      day 1 12:00  r2 (o2) passes c
      day 1 12:01  build 1 is APPROVED, closed by o2 after 11h31m
                     c: pass by r2 (o2) on build 1, day 1 12:00

    app  status    build  decided
    old  approved  1      day 1 12:01

    """
}

test "if the heartbeat came too late to say so, the office that gets the case sends it on at once" {
  expect Run("network delay 2m-2m\n" + around_the_world(3)).printout_of("old") == """
    old
      day 1 00:30  build 1 is submitted to o0
      day 1 04:01  o0 transfers the case to o1, which could start c at day 1 04:03
      day 1 04:03  o1 receives it, with 0 opinions and 3h33m of waiting
      day 1 04:03  o1 transfers the case to o2, which could start c at day 1 08:00
      day 1 04:05  o2 receives it, with 0 opinions and 3h35m of waiting
      day 1 08:00  r2 (o2) starts c on build 1
      day 1 12:00  r2 (o2) passes c
      day 1 12:02  build 1 is APPROVED, closed by o2 after 11h32m
                     c: pass by r2 (o2) on build 1, day 1 12:00

    app  status    build  decided
    old  approved  1      day 1 12:02

    """
}

// Luc begins `young` at 04:00, and has just enough of his shift left for `old` afterwards.
const three_offices = """
  office lisbon
    reviewer ana speaks en,pt knows x works 00:00-08:00
  office paris
    reviewer luc speaks en,fr knows x works 04:00-12:00
  office austin
    reviewer bob speaks en knows x works 08:00-16:00
  app first
    check c language pt specialty x covers p takes 5h
  app old
    check c language en specialty x covers p takes 4h
  app young
    check c language fr specialty x covers p takes 240m
  00:00 submit first to lisbon
  00:30 submit old to lisbon
  03:00 submit young to paris

  """

test "a younger case that leaves just enough room makes no difference" {
  expect Run(three_offices).printout_of("old") == """
    old
      day 1 00:30  build 1 is submitted to lisbon
      day 1 04:01  lisbon transfers the case to paris, which could start c at day 1 04:02
      day 1 04:02  paris receives it, with 0 opinions and 3h32m of waiting
      day 1 08:00  luc (paris) starts c on build 1
      day 1 12:00  luc (paris) passes c
      day 1 12:01  build 1 is APPROVED, closed by paris after 11h31m
                     c: pass by luc (paris) on build 1, day 1 12:00

    app  status    build  decided
    old  approved  1      day 1 12:01

    """
}

test "one that takes a minute longer sends the case elsewhere" {
  expect Run(three_offices.replace("240m", "241m")).printout_of("old") == """
    old
      day 1 00:30  build 1 is submitted to lisbon
      day 1 04:01  lisbon transfers the case to austin, which could start c at day 1 08:00
      day 1 04:02  austin receives it, with 0 opinions and 3h32m of waiting
      day 1 08:00  bob (austin) starts c on build 1
      day 1 12:00  bob (austin) passes c
      day 1 12:01  build 1 is APPROVED, closed by austin after 11h31m
                     c: pass by bob (austin) on build 1, day 1 12:00

    app  status    build  decided
    old  approved  1      day 1 12:01

    """
}

// Luc's case leaves no room, and is submitted before `old`, with it or after it.
test "younger goes by the queue's order, and an older case makes no difference" {
  (time, is_declared_first, office) = each(
    ("00:29", false, "paris"),
    ("00:30", true, "paris"),
    ("00:30", false, "austin"),
    ("00:31", true, "austin"),
  )
  young = "app young\n  check c language fr specialty x covers p takes 240m\n"
  declared = if is_declared_first {
    three_offices.replace(young, "").replace("app old", young + "app old")
  } else {
    three_offices
  }

  text = Run(declared.replace("240m", "241m").replace("03:00", time)).printout_of("old")
  expect text.contains("day 1 04:01  lisbon transfers the case to {office}")
}
