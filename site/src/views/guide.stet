// How each list is written. A test checks that the converter accepts every example here.
import ../sheets { Sheet }

pub data Tip { example: Text, meaning: Text }

pub table introduction(sheet: Sheet) -> Str {
  :messages  => "One to a line, oldest first, since they're applied from the top. Front and rear mean the train as the lines above have left it."
  :trains    => "One to a line: id, time, destination, platform and heading, and then the coaches from the front. Delete a train once it has gone."
  :vehicles  => "One to a line. Doors are in metres from the end that leads when the vehicle isn't turned."
  :platforms => "One to a line. Distances are in metres from the west end, where zone A starts."
  :assists   => "One passenger to a line: train, name, a colon, and then the rest in any order. If room is short, reserved coaches come first, then those with a destination, each from the top."
}

pub fn tips(sheet: Sheet) -> List<Tip> {
  match sheet {
    :messages => message_tips
    :trains => train_tips
    :vehicles => vehicle_tips
    :platforms => platform_tips
    :assists => assist_tips
  }
}

fn tip(example: Str, meaning: Str) -> Tip { Tip { example, meaning } }

const message_tips: List<Tip> = [
  tip(
    "1S11 arrives reversed",
    "Every vehicle turns. Or name one part, as in “rear unit reversed”.",
  ),
  tip("1H07 all coaches reversed", "A locomotive at either end stays where it is."),
  tip(
    "2N40 rear unit detached",
    "Or the front unit, the middle unit, or the rear 2 coaches, but not just a locomotive.",
  ),
  tip("1H07 coaches 4-5 locked", "They can be unlocked again, or removed."),
  tip(
    "2D15 R3 attached at rear",
    "Any coach list, at the front or the rear. Its numbers go on from the highest left in the train.",
  ),
  tip("2D15 now platform 2", "Add east or west if its heading changes too."),
  tip(
    "1S11 stops 10 m short",
    "The whole train stops that far before its mark, from 1 to 100 m. It replaces any earlier distance.",
  ),
  tip(
    "2D15 now platform 2, stops 5 m past",
    "That far after its mark. A different platform or heading in a later line ends it.",
  ),
  tip("1S11 stops at the mark", "As usual again."),
  tip("2N40 divides at Larbert, rear unit to Alloa", "Commas separate the changes in one message."),
  tip(
    "1S11 rear unit reversed, rear unit locked",
    "Once a part is named or attached, each later change to the coaches names its own, or says “whole train” or “all coaches”. So does a cancellation. Only “arrives reversed” needn't.",
  ),
  tip(
    "1S11 rear unit to terminate at Perth",
    "A place can be any that's in the list of trains, or that this train already has, with or without its capitals.",
  ),
  tip(
    `2D15 diverted to "Fort William"`,
    "Put any other place in double quotes, unless it's one word that starts with a capital and isn't all in capitals.",
  ),
  tip(
    "09:05 2N40 arrives reversed",
    "A time in front is optional. It mustn't be earlier than the last one applied to that train, counting round midnight.",
  ),
  tip("1H07 cancelled", "“Reinstated” brings it back."),
]

const train_tips: List<Tip> = [
  tip("1A01 10:05 Perth P1 east: LOC F 3K", "A locomotive, one F and three of K."),
  tip("1A02 10:15 Perth P2 west: R3 + ~R3", "A plus joins units, and ~ turns one around."),
  tip("1A03 10:25 Perth P1 east: IC5#21", "Its coaches are numbered from 21, and not from 1."),
  tip(
    "1A04 10:35 Perth P2 east: 2R3, rear unit to Elgin",
    "A planned change follows a comma. Its places need no quotes, but may have them.",
  ),
  tip(
    "1A05 10:45 Perth P2 east: 2R3, rear unit locked, whole train reversed",
    "As in a message, a change that follows a named part names its own, or says “whole train” or “all coaches”.",
  ),
]

const vehicle_tips: List<Tip> = [
  tip("T 23 m, doors 1.5 21.5", "A code, a length and its doors."),
  tip(
    "TW 23 m, wheelchair door 2, bicycle door 21",
    "Staff meet people at these doors. Always say “door” or “doors”, and leave out counts such as “bikes 6”.",
  ),
  tip(
    "TB 23 m, bicycle door 2, room for 6 bicycles",
    "A coach takes one wheelchair and two bicycles, unless it gives its room for either, from 1 to 20.",
  ),
  tip(
    "TF 23 m, first class, cafe, doors 2 21",
    "If only one end is first, write “first class door 2”.",
  ),
  tip("E 19 m, locomotive", "It has no doors, and takes no coach number."),
  tip("T4 = TW 2T ~TF", "A unit, which is made of vehicles that are listed above it."),
]

const platform_tips: List<Tip> = [
  tip("P5 200 m, zones every 50, east stop 195", "The front of an eastbound train stops at 195 m."),
  tip("P6 120 m, zones from 0 30 80, west stop 5", "Uneven zones, by where each one starts."),
  tip("P7 200 m, zones every 50, west 4-car stop 60", "A mark for trains of up to four vehicles."),
]

const assist_tips: List<Tip> = [
  tip(
    "2N40 Mr Adair: wheelchair",
    "Or bicycle, or first class. They're going where the train is booked to go.",
  ),
  tip(
    "1S11 Ms Baird: bicycle, to Inverness",
    "If the train is booked to divide, say where they're going. Quotes are optional.",
  ),
  tip(
    "1S11 Dr Craig: first class, any portion",
    "For someone who gets off before the train divides.",
  ),
  tip(
    "2D15 Mrs Doig: wheelchair, coach 1",
    "Their reserved coach. If it won't do, they're put in the lowest-numbered one that will, and marked.",
  ),
  tip(
    "1H07 Mr Ewan: wheelchair, with Cat",
    "Who meets them. Nobody can be at two doors of a train, or at two trains less than 5 minutes apart, or 10 on different platforms.",
  ),
]

pub view Guide(sheet: Sheet) {
  // On a narrow screen the guide is above the cards, and would push them out of sight.
  var has_room = Window.matches_media("(min-width: 60rem)")

  <details open={@has_room}>
    <summary>"How to write {sheet.label.lower_ascii()}"</summary>
    <dl>
      for entry in tips(sheet) key entry.example {
        <div><dt><code>{entry.example}</code></dt><dd>{entry.meaning}</dd></div>
      }
    </dl>
    <p>
      if sheet == :assists {
        "Capitals never matter here. "
      } else {
        "Capitals only matter in the names of places. "
      }
      "A line that starts with # is a comment."
    </p>
  </details>
}
