import ../conversions { complaints, example_with }

fn read(line: Str, messages: Str = "") -> Assist {
  conversion = example_with(messages: messages, assists: line)
  expect conversion.problems == []
  conversion.assists[0]
}

fn why_flagged(assists: Str) -> Text {
  complaints(example_with(messages: "", assists: assists)).join(" ")
}

test "the clauses come in any order, and capitals don't matter" {
  line = each(
    "1S11 Mrs Reid: first class, to Inverness, coach 10, with Ann",
    `1s11 Mrs Reid: WITH Ann, Coach 10, TO "INVERNESS", First Class`,
    "1S11:  Mrs  Reid :to “inverness”,with “Ann”,first  class,coach 10.",
  )

  expect read(line) == Assist {
    train: "1S11",
    name: Name("Mrs Reid"),
    need: :first_class,
    destination: Name("Inverness"),
    reserved: 10,
    staff: Name("Ann"),
  }

  expect (read(line).name.key, read(line).staff?.key) == ("mrsreid", some("ann"))
}

test "with no destination it's the booked one, whatever the messages say" {
  expect read("2N40 Al: bicycle").destination?.text == "Glasgow"
  expect read("2N40 Al: bicycle", messages: "2N40 diverted to Alloa").destination?.text == "Glasgow"
  expect read("2N40 Al: bicycle", messages: "2N40 rear unit to Alloa").destination?.text
    == "Glasgow"
  expect read("2N40 Al: bicycle, any portion").destination is none
  expect example_with(messages: "1S11 rear unit detached", assists: "1S11 Al: bicycle").assists
    == []
}

test "a destination takes its train's spelling, and needn't be one of its own" {
  messages = "2N40 rear unit to “Queen St., Low Level”\n2D15 to “Fort William”"
  expect read(`2N40 Al: bicycle, to "queen st., low level"`, messages: messages).destination?.text
    == "Queen St., Low Level"
  expect read("2D15 Al: bicycle, to FORT WILLIAM", messages: messages).destination?.text
    == "Fort William"
  expect read("2D15 Al: bicycle, to oban").destination?.text == "Oban"
  expect read("2D15 Al: bicycle, to far away").destination?.text == "far away"
}

test why_flagged {
  "1S11 Mr Innes: wheelchair"                    => "1S11 is booked to divide. Say where they're going, as in “to Aberdeen”, or “any portion”."
  "2N40 Mr Innes: wheelchair, bicycle"           => "Give just one need."
  "2N40 Mr Innes: wheelchair, wheelchair"        => "Give just one need."
  "2N40 Mr Innes: bicycle, to Oban, to Oban"     => "Give just one destination, or else “any portion”."
  "2N40 Mr Innes: bicycle, any portion, to Oban" => "Give just one destination, or else “any portion”."
  "2N40 Mr Innes: bicycle, coach 1, coach 2"     => "Give just one coach."
  "2N40 Mr Innes: bicycle, with Ann, with Bob"   => "Give just one member of staff."
  "2N40 Mr Innes: coach 1"                       => "Give a need: wheelchair, bicycle or first class."
  "2N40 Mr Innes:"                               => "Give a need: wheelchair, bicycle or first class."
  "2N40 Mr Innes: bicycle, to"                   => "The name of a place is missing."
  "9Z99 Mr Innes: bicycle"                       => "There's no card for a train called 9Z99."
}

test "a clause that isn't known is never skipped" {
  clause = each(
    "window seat",
    "with",
    `with ""`,
    `with "."`,
    "coach",
    "coach B",
    "coach 4 5",
    "no wheelchair",
  )
  expect why_flagged("2N40 Mr Innes: wheelchair, {clause}")
    == "“{clause}” isn't known. Try wheelchair, bicycle, first class, to Perth, any portion, coach 4 or with Ann."
}

test "a line needs a name and a colon" {
  line =
    each("2N40: bicycle", "2N40 : bicycle", "2N40 .: bicycle", "2N40 Al bicycle", "2N40", ".", ":")
  expect why_flagged(line) == usage.why
}

test "a name can't repeat one that was accepted for the same train" {
  expect why_flagged("2D15 Mr Innes: wheelchair\n2D15 MR INNES: bicycle")
    == "MR INNES is already listed above for 2D15."
  expect why_flagged("2D15 Zoë: wheelchair\n2D15 ZOË: bicycle")
    == "ZOË is already listed above for 2D15."
  expect why_flagged("2D15 Mr Innes: wheelchair\n2N40 Mr Innes: wheelchair") == ""
  expect example_with(
    messages: "",
    assists: "2D15 Mr Innes: pram\n2D15 Mr Innes: bicycle",
  ).assists.size == 1
}
