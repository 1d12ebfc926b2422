# Reviews

Since mended: the first review's four bugs, its limits on a distance in the same line and on blaming
the platform, `O'Neil` and `O’Neil` being two people, and the second review's first bug.

## 2027-01-09, at 7e9d8ed

I tried the built page in Chromium. 1,000 random trains with reversals, detachments, locks, new
destinations, platforms, headings and stopping distances all had the meeting points that a model of my
own gave. I also tried odd wording in the lists, Undo, a reload, two tabs, full storage, a phone's
width, the longest train, 1,000 trains (about a second for a keystroke), and printing 2,100 moved rows
and 300 assists, which all came out.

Each input starts from the example's vehicles, platforms and trains, with no messages and no assists.

### Bugs, worst first

1. **A deleted train isn't forgotten, so its changes can be missed when it next runs.**
   - Input: enter `1S11 arrives reversed`, and press **Staff have been told**. When the train has gone,
     delete its line and its message. Reload. For the next day, paste the same line and message again.
   - Right: 6 rows, such as the Inverness wheelchair door going from zone A at 35.5 m to zone G at
     248.5 m. README.md says that a deleted train "is forgotten, since that's how departed trains are
     cleared", and nobody has been told of this one.
   - Seen: "Nothing has changed since staff were last told", and no "Changed" on the card. It's the
     same for `1S11 cancelled`, with all the trains deleted in between. With no message on the second
     day, there are 6 false rows, and a passenger from the day before is "No longer listed". The train
     is forgotten if the button is pressed while it's missing, but an empty moved list has no button.

2. **"Compare with the booked plan" erases what staff were told, without asking and for good.**
   - Input: enter `1S11 arrives reversed`, and press **Staff have been told**. Add a second
     `1S11 arrives reversed`, which gives 6 rows. Press **Compare with the booked plan**.
   - Right: those 6 rows can still be had, or the page first says that they'll be lost. The label only
     offers a comparison, README.md never mentions the button, and staff are still at the old points.
   - Seen: "Nothing has changed from the booked plan", with no question, Undo or button to go back, and
     the same after a reload. Staff are left 213 m from the Inverness wheelchair door. The button also
     appears just where **Staff have been told** was, so pressing that again a second later erases the
     record. A quick double click doesn't.

3. **A curly apostrophe makes one town two.** Pasted mail often has ’ where a keyboard gives '.
   - Input: the train `1T01 10:00 Bo'ness P3 east: R3 + R3, rear unit to Alloa`, the message
     `1T01 rear unit to Bo’ness`, and the assists `1T01 B: wheelchair, to Bo'ness` and
     `1T01 C: wheelchair, to Bo'ness`.
   - Right: all six coaches go to one place, the train doesn't divide, and both passengers are placed.
     README.md says that one town doesn't become two, and that a train keeps its own spelling.
   - Seen: nothing is flagged. It announces "the 10:00 to Bo'ness and Bo’ness" and "This train divides
     on its way", and C is not placed because "It's full", though coach 4 is empty. Likewise an assist
     `to King’s Lynn`, on a train to `King's Lynn`, gets "No coach goes to King’s Lynn".

4. **Names that differ only in spacing can be two people, so a clash is missed.**
   - Input: the assists `1H07 Mr Ford: wheelchair, with J. Smith` and
     `2D15 Ms Gray: wheelchair, with J.Smith`.
   - Right: they clash, being 7 minutes apart on different platforms. README.md says that two names are
     the same "if they differ only in capitals, spacing or a last full stop".
   - Seen: no clash and no warning, and the menu of staff has two people. `Mr McKay` and `Mr Mc Kay` are
     also both accepted on one train, and take a wheelchair space each.

### For the owner to decide

I saw each of these, and none is flagged. Most follow a rule or a limit in README.md, but could hurt.

- **Editing a train that was added since staff were told makes no row.** After a press, add
  `2A01 10:00 Perth P3 east: R3`, and then change `P3` to `P2`. The list says "Nothing has changed since
  staff were last told", though the same edit to 2D15 gives 2 rows. Adding the train brings up no
  **Staff have been told** with which to record it.
- **A message that's pasted twice undoes itself.** Two lines of `09:05 1S11 arrives reversed`, with the
  same time, show the train as booked. Overlapping pieces of a log would do that.
- **A number beside "door" becomes a door.** On RW, `wheelchair door 1 at 7.5` puts 2D15's wheelchair
  point at 109 m, and `wheelchair 2 doors` at 108 m. The real door is at 102.5 m.
- **A platform or a heading drops a distance from the same line.** `2D15 stops 20 m short, now platform 2`
  stops at the mark.
- **The announcement blames the platform for where the train stops.** `2D15 stops 60 m past` gives "The
  platform is too short to board coach 1", of a 69 m train at a 150 m platform.
- **The dividing place can be stale, or go unsaid.** `1S11 rear unit to terminate at Stirling` still
  announces "This train divides at Perth". `2N40 divides at Larbert` by itself adds no badge or
  announcement.
- **All that follows `with` is one person.** `with Ann and Bob` doesn't clash with `with Ann`, nor
  `Pat O'Neil` with `Pat O’Neil`. `with Ann coach 4` loses the reservation.
- **Someone who gets off on the way isn't placed.** `1S11 Mr Bell: wheelchair, to Perth` gets "No coach
  goes to Perth", though the card says that the train divides there. It doesn't suggest `any portion`.
- **Instructions are taken for places.** You've settled this rule, but `1S11 Rear Unit To Detach` keeps
  all ten coaches, with five for "Detach". On a train's line, `rear unit to Wick out of use` leaves the
  unit open and offers its doors. There, `Edinburgh to Aberdeen` is also shown as "Edinburgh Aberdeen".
- **A list's undo ends when another list is opened.** Delete all the trains, look at the messages and
  come back, and Ctrl+Z no longer restores them.

## 2027-01-09, a second review, at 77ba492

I tried the released page in Chromium, where the review above hadn't: what one train's line does to
another train, vehicle codes that look like other words, real keystrokes with undo and redo, copied
text, and printing cards, including in dark mode and one that's longer than a page. Through 60 random
runs of edits, each pin stayed at a usable door in its zone, and the page ended just as a reload drew
it. Scrolling reached all of 360 moved rows and 180 assists at three widths. No odd character made it
panic. The code hasn't changed since the review above, and I don't repeat its findings.

Each input starts from the example's vehicles, platforms and trains, with no messages and no assists.

### Bugs, worst first

1. **The moved list says "No meeting point" for doors that haven't moved, if a town's capitals change.**
   Clearing another train that has gone is enough.
   - Input: enter `2D15 DIVERTED TO "INVERNESS"`, and press **Staff have been told**. Then delete 1S11's
     line from the trains.
   - Right: nothing has changed. 2D15 has the same doors, and goes to the same town. README.md says that
     no move is invented, and that one town doesn't become two.
   - Seen: 4 rows, with nothing flagged. The first is copied as "wheelchair door for Inverness: no
     meeting point. Was platform 3 zone D, coach 1 at 102.5 m. Coach 1 now goes to INVERNESS." The third
     gives that same door as "a new meeting point". Correcting `DUNDEE` to `Dundee` on 2D15's own line,
     after a press, gives 4 such rows too.

2. **After "Report a change", undo and redo garble the messages.**
   - Input: type `1S11 arrives reversed`. On 2D15's card choose **Report a change**, and **Cancelled**.
     Click at the end of the messages, and press Ctrl+Z and then Ctrl+Y.
   - Right: the same two lines as before, since a redo only takes back an undo. README.md says that the
     fields have the browser's undo.
   - Seen: Ctrl+Z does nothing. Ctrl+Y makes the second line
     `2D15 cancelled1S11 arrives reversed1S11 arrives reversed`, which is saved. It's flagged, and 2D15
     is shown as running. Another Ctrl+Z mends it. A line that was deleted before the report can't be
     brought back by Ctrl+Z at all.

3. **A vehicle or a unit with a code such as P4 is taken for a platform when it's attached.**
   - Input: add `P4 = RW 2RS RB` to the vehicles, and enter `2D15 P4 attached at rear`.
   - Right: 2D15 has 7 coaches. The code is accepted, it works on a train's line, and the guide says that
     any coach list can be attached.
   - Seen: the message is left out, because "Platform 4 isn't in the list of platforms". So is
     `1H07 P42 attached at rear`, with `P42 21 m, locomotive`. `1P4` works, but nothing says so, and so
     does a unit called P3, since there is a platform 3.

### For the owner to decide

I saw each of these. They follow README.md, but could hurt. The first two matter most.

- **Clearing a train that has gone can undo another train's message.** Enter
  `2D15 NOW PLATFORM 2, TERMINATES AT PERTH`, tell staff, and delete 1S11, whose line was the only one
  to name Perth. The message is now flagged, 2D15 is announced for Dundee from platform 3, and the moved
  list sends staff back there. An unquoted `Fort William` is lost in the same way, whatever its capitals.
- **What's copied doesn't say that a line was left out,** though the screen does. Tell staff of
  `2D15 Ms Gray: wheelchair, with Ann`, and then add `, ramp`. The copy says only that she's "no longer
  listed", and where she was. With `1S11 arrives reversed` and `1S11 now platfrom 2`, the copied list and
  announcement send everyone to platform 1, with no warning.
- **A dividing train that's named as its card names it gets a wrong announcement.** Change 1S11's
  destination to `Aberdeen and Inverness`. Nothing is flagged, and it says "For Aberdeen and Inverness,
  travel in coaches 1 to 5", which don't go to Inverness. On a train to `Dundee via Perth`, an assist
  `to Dundee` gets "No coach goes to Dundee".
- **A new time makes no row.** After a press, change 2D15 from 09:41 to 09:25. "Nothing has changed",
  though Ann would be 16 minutes late for Ms Gray. No message gives a delay, so that edit is the only way.
- **Until the first press, changing an assist's staff or deleting it makes no row,** and on a morning
  with no moves there's no button to press.
- **Some changes are announced as if all were usual.** After `1H07 now platform 3`, a later
  `1H07 now platform 2` has no "This is a platform change", for those who have gone to platform 3.
  `1S11 front unit to Inverness, rear unit to Aberdeen` swaps the portions with no badge and no word of a
  change. `2D15 R3 attached at front` runs 4, 5, 6, 1, 2, 3 with no word about the order.
- **A reservation can leave a wheelchair user behind.** With `1S11 A: wheelchair, any portion, coach 10`
  and `1S11 B: wheelchair, to Inverness`, B gets "It's full", though A could use the empty coach 5.
- **Notes on a train's line become part of a place.** `1A01 2:15 pm Perth P1 east: R3` is "the 02:15 to
  pm Perth", and `rear unit to Wick # ask Bob` is announced with its comment.
