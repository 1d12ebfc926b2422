# Platform positions

Platform staff need to know where a train's wheelchair door, bicycle space and first class will stop,
even after a last-minute change. This web page works that out. A supervisor pastes in terse coach lists
and messages such as "arrives reversed", and gets a card for each train, with a lettered platform
diagram, the points at which to meet people, and an announcement. The page also gives each booked
passenger a door, and lists whatever has moved since staff were last told.

There's no server, and the lists are kept in the browser. The page is written in Stet, whose pages are
experimental, and it has only been tried in Chromium.

    stet run --watch    # serves it at http://127.0.0.1:8080 (needs Node 22.15 or later)
    stet test           # the page tests need Chromium
    stet prove
    stet release        # writes the site to site/dist

Start with [the example](#an-example). After it come [the rules](#the-rules),
[the known limits](#known-limits), [what's proved](#whats-proved),
[what's only tested](#whats-only-tested) and [the code](#the-code).

## An example

The page opens with a made-up morning. Choose **Start again**, then **With no trains**, and **Erase**.
That keeps the made-up station, whose **Vehicles** include a unit of three coaches called R3:

    RW 23 m, wheelchair door 7.5, door 15.5
    RS 23 m, doors 7.5 15.5
    RB 23 m, door 7.5, bicycle door 15.5
    R3 = RW RS RB

Its **Platforms** include this one, which has five zones and four stopping marks:

    P3 150 m, zones every 30, east stop 146, east 3-car stop 110, west stop 4, west 3-car stop 40

Type this into **Trains**. It's the 09:41 to Dundee, which is one R3, heading east at platform 3.

    2D15 09:41 Dundee P3 east: R3

A card appears, with the wheelchair door in zone D. Now you hear that the train is coming in the other
way round, so type this into **Messages**:

    2D15 arrives reversed

**The card** redraws the train, gains the badge "Reversed", and gives these meeting points:

| Need | Where |
|-|-|
| Wheelchair door | Zone B at 48.5 m, coach 1 |
| Bicycle space | Zone D at 102.5 m, coach 3 |
| First class | None on this train. |

**The announcement** on the card reads:

> Platform 3 for the 09:41 to Dundee. It has 3 coaches. They are in reverse order.
>
> Please wait in zones B to D.
>
> For the wheelchair door, wait in zone B for coach 1. For bicycles, wait in zone D for coach 3.

**The moved list,** on the tab **Moved meeting points**, says "2 meeting points have changed from the
booked plan". Its **Copy** button gives you this to send to staff:

    09:41 2D15, wheelchair door for Dundee: go to platform 3 zone B, coach 1 at 48.5 m. Was platform 3 zone D, coach 1 at 102.5 m. It's 54 m further west.
    09:41 2D15, bicycle space for Dundee: go to platform 3 zone D, coach 3 at 102.5 m. Was platform 3 zone B, coach 3 at 48.5 m. It's 54 m further east.

Once you've passed that on, press **Staff have been told**. The list empties, and from then on it shows
only what has changed since.

For real use, replace the lists with your own. **Report a change** on a card writes the common messages
for you, and **Print** prints the cards, the moved list or the assists, whichever is showing.

## The rules

### The five lists

The cards follow the lists as you type, and each list has a guide below it on the page.

| List | A line of it |
|-|-|
| Vehicles | `DF 26 m, first class, wheelchair door 2.5, door 18`, or a unit: `IC5 = DB 2S C DF` |
| Platforms | `P1 280 m, zones every 40, east stop 272, east 5-car stop 205, west stop 8` |
| Trains | `1S11 09:12 Aberdeen P1 east: IC5 + IC5, divides at Perth, rear unit to Inverness` |
| Messages | `1S11 arrives reversed`, `2N40 rear unit detached`, `1H07 now platform 3` |
| Assists | `1S11 Mrs Reid: wheelchair, to Inverness, coach 10, with Ann` |

Nothing is guessed. A line that's unclear or impossible is *flagged*, which means that it's left out
whole, with a reason that says what to do instead, and the later lines still apply. The page says so
above the results, and for a message on that train's card too.

### Vehicles

A vehicle is up to 100 m long, and every coach needs its doors listed. Any clause that gives positions
has to have the word "door" or "doors", so `bikes 6` and `wheelchair space 2` are flagged. So is
`bikes 6 at door 7.5`, which has numbers on both sides of that word. Otherwise every number in a clause
that has it is taken for a door. Plain `first class` marks all of the vehicle's doors.

A coach has room for one wheelchair and two bicycles, and first class has no limit. To change that, give
a count from 1 to 20 in a clause of its own, such as `room for 2 wheelchairs` or `room for 1 bicycle`.
That number is never a door. The vehicle is flagged if it has no such door, or gives that room twice.

### Platforms and trains

- A platform is up to 2,000 m long, with up to 26 zones. "West" is just the end where zone A starts.
- A train has up to 40 vehicles, and needs a stopping mark for its heading and length. It uses the mark
  for the shortest trains that it counts among. A locomotive counts as a car there, though it isn't a
  coach.
- Coaches are numbered from the front as booked, and keep their numbers.
- A named unit is always a unit by itself, and so are the loose vehicles beside it.
- After its coach list, a train's own line may have planned changes, in the words of a message.

### Messages

Messages apply from the top, each to its own train, and the changes in one line apply from left to
right. "Front" and "rear" mean the train as the earlier changes have left it, and the same reversal
twice is two reversals.

**Times.** A message may start with a time, as in a log. It's flagged if that's earlier than the time of
the last timed message applied to the same train, and the reason names that message's line. "Earlier"
means by less than twelve hours, counting round midnight, so 00:02 may follow 23:58. An equal time or no
time is fine, and other trains' times don't matter.

**Portions.** A "portion" in a message is a unit. If the train divides and that unit isn't just the
coaches for one destination, the message is flagged.

**Locomotives.** `all coaches reversed` reverses everything from the first coach to the last, and leaves
a locomotive at either end where it is. `arrives reversed` and `whole train reversed` turn every vehicle.
No message detaches just a locomotive, and one about a unit that's only locomotives is flagged, such as
"front unit" of `LOC IC5`, since it may mean the next unit.

**Attaching.** Attached coaches are numbered on from the highest number in the train, and take the
nearest coach's destination. A vehicle's code may also be a word, so `A K attached at rear` could be one
coach or two, and is flagged. Write `K` or `1A K`.

**Several changes in a line.** Once a line has named a unit, a portion or some coaches, any later change
in it that reverses, detaches, locks, unlocks, cancels, reinstates or gives a destination has to name its
own part, or say `whole train` or `all coaches`. Otherwise the line is flagged, whether it's a message or
a train's own. So write `rear unit reversed, rear unit locked`.

- The one exception is `arrives reversed`, in just those words, which always means the whole train.
  A platform, a heading and where the train stops aren't among those changes.
- Attaching vehicles names them, so `R3 attached at rear, locked` is flagged. A train's own coach list
  doesn't name a part, and nor do `whole train` and `all coaches`.

**Stopping short or past.** `stops 10 m short` and `stops 10 m past` move the whole train that far before
or after its mark, in the direction that it's heading, and `stops at the mark` puts it back. They work in
a message or on a train's own line, and are flagged if they name a part. The distance is from 1 to 100 m,
and is written like any other, so `7.5m` will do. One that's missing or out of range is flagged.

- The latest distance replaces any earlier one. It's measured from whichever mark the train uses, so it
  lasts through a reversal, a change of length or a cancellation.
- Within one line it applies last, wherever it's written. So `stops 20 m short, now platform 2` stops
  20 m short on platform 2.
- It ends when a later line moves the train to a different platform or gives it the other heading, and
  going back doesn't restore it.
- It may put some or all of the train beyond the platform, and that isn't flagged.

### Names

Two names, of a town, a passenger or a member of staff, are the same if they differ only in capitals,
spaces (or having none), straight or curly apostrophes, or a last full stop. That goes everywhere,
including between what staff were told and now. **So `Jo Ann` and `Joann` are one person.**

A *town* is a destination or a dividing place, and the page's reasons call it a place. A train keeps its
own spelling of a town, and otherwise takes the first in the list of trains. The only thing that
capitals decide, in any list, is whether words are believed to be a town. **In a message,** a town has to
be one of these, or the message is flagged:

- It's a name that this train already has, or that's on any line of the trains that isn't flagged.
- It's one word that starts with a capital and isn't all in capitals. A word is letters, which hyphens or
  apostrophes may join, so `Alloa?` isn't one. If no train's line names Alloa, `rear unit to Alloa` is
  accepted and `rear unit to ALLOA` is flagged. **Any such word is believed,** so `1S11 Running To Time`
  sends the train to a town called Time.
- It's in double quotes, straight or curly, as in `rear unit to "Fort William"`, and isn't empty. The
  quotes aren't shown, and a known name still keeps its spelling.

**On a train's own line,** quotes work too, for its destination and in its planned changes, and a quoted
name takes its spelling only from that line and those above it. But a town in a planned change only needs
a capital, so `rear unit to call additionally at Leuchars` is taken for a destination there. Even so,
`rear unit to Wick stops 10 m short` is flagged for its missing comma.

In both, a name with a comma always needs its quotes, since a comma ends a change. So does a new name
that reads as a platform, such as Platform or P4a. "To terminate at" and "to divide at" mean the same as
"terminates at" and "divides at". **In an assist,** any town is believed, with or without capitals or
quotes.

### Cards and announcements

- A coach has one meeting point for each need that it serves, at the first suitable door that its vehicle
  lists and that's on the platform. A door is on the platform if its middle is at least 1 m inside, to
  leave room for a ramp. The card says how much of the train is off the platform.
- Announcements and badges compare with the booked train, which is what passengers expect.
- The diagram's label gives where the front really is and how far that is from the mark, as in "Stop at
  262 m, 10 m short" or "3-car stop at 45 m, 5 m short". While that distance isn't as booked, the card
  has a badge, such as "Stops 10 m short" or "Stops at the mark", unless the train is cancelled.
- The announcement says "The platform is too short to board coach 1" only if the train, with any
  locomotive, is longer than the platform. Otherwise it says "Because of where this train stops, you
  can't board coach 1", even if the train is at its mark.

### Assists

An assist is a passenger who has booked to be met, and who is known by train and name. Their line has a
train, a name, a colon, and then these clauses in any order:

- It has one need, which is `wheelchair`, `bicycle` or `first class`.
- It may have either `to` a destination or `any portion`. With neither, it's the train's booked
  destination, and the line is flagged if the train is booked with several.
- It may have the reserved `coach`, and `with` a member of staff. All that follows `with` is one
  person's name.

A line is also flagged if it lacks a name or a need, has an unknown or repeated kind of clause, is for
a train with no card, or repeats a name that was accepted for that train. A destination or a reserved
coach that the train doesn't have isn't flagged. Lists that were saved before there were assists open
with none.

**Placing.** A coach *will do* if, after all the messages, it has a meeting point for the need, goes to
the passenger's destination and has room left. People are placed in three rounds, each in list order:
those whose reserved coach will do, the others who have a destination, and the others for any portion.
The last two take the lowest-numbered coach that will do. Anyone who isn't in their reserved coach is
marked with its number, placed or not. Anyone left is "Not placed", with the first reason that applies:
the train is cancelled, no coach goes there, no such door is available for them, or it's full.

**Clashes.** One member of staff can't meet two placed passengers at different doors of one train, nor
on two trains timed less than 5 minutes apart, or less than 10 if their platforms now differ, counting
round midnight. Both are marked, each naming the other, and nobody is moved.

**Where they're shown.** Each card lists its own passengers. The Assists tab lists everyone, with the
unplaced first, and otherwise by the cards' order and then the list's. It can be narrowed to one member
of staff until you leave the tab, and prints and copies as shown. While anyone is unplaced or clashes,
a warning above every tab counts them. It names nobody, since it's printed on a narrowed list too.

### The moved list and telling staff

The moved list compares each train that has a card with what staff know. Until they're first told,
that's the *booked plan*, which means today's assists on the booked trains. After that, it's the lists as
they were at the last press of **Staff have been told**. If a train wasn't in those, staff are taken to
know its booked meeting points and none of its passengers, so editing its own line makes no row for a
meeting point.

**Passengers come first.** There's a row for each one whose place, need or member of staff isn't what
staff know. That includes anyone who's new, newly placed or unplaced, or no longer listed while their
train has a card. Someone whose line is flagged counts as no longer listed. A place is a platform, a
zone, a coach and a position, so a new reason for not being placed, a new destination or a new clash
makes no row by itself.

**Meeting points come next.** There's a row for each one that's no longer right, and for each that's new.
Staff are sent to a point for the same train, need and destination. They follow their own coach if they
can, and otherwise go to the nearest, or in a tie the one nearer the front. The row for a point that has
moved spells the town as staff were told it.

**A flagged train stops the press.** While any line of the trains is flagged, even because of its
vehicles or its platform, **Staff have been told** records nothing, and the page says which line to mend
or delete first. A flagged message or assist doesn't stop it.

**A deleted train leaves the moved list,** since that's how departed trains are cleared. So cancel one
that isn't coming. Once its line has been gone for ten minutes, whether or not the page was open, what
staff were told of that train and its passengers is forgotten, and nothing of any other. If it returns,
it counts as added since they were told. If it's back sooner, with no press in between, nothing is
forgotten. **So for a new day's list pasted straight over the old one, use Start again,** or its trains
are taken for yesterday's.

- A line that's only flagged hasn't gone, but one that's made a comment has. A flagged line that
  doesn't start with an id and a time counts for every train whose id is in it.
- The minutes are by the device's clock. A train that an older version of the page deleted counts as
  long gone.

**Two buttons erase what staff were told.** Both ask first, and declining changes nothing. **Forget what
staff were told** erases it for every train, along with any changes that they haven't heard of, so the
moved list starts again from the booked plan. **Start again** erases it with the lists, and the assists
always go with the trains.

**After an update, give staff the cards afresh.** What they were told is kept as lists and read by
today's rules, and the page can't tell if one of those messages now reads differently. If a train's line
in them is now flagged, the page names the trains that it can't be sure of, until the next press.

## Known limits

- After **Report a change**, the browser's undo does nothing, and its redo garbles the messages. A list's
  undo also ends when another list is opened.
- A vehicle or unit with a code such as P4 is taken for a platform when it's attached. Write `1P4`.
- Deleting the only train that names a town can get another train's message flagged. Quotes avoid that.
- What's copied doesn't say that a line was left out.
- A train's new time makes no row in the moved list, nor does editing an assist before staff are first
  told.
- An attached coach may take a detached coach's number. The moved list then gives the right place, but
  says that the same coach has moved.
- A train's destination is one name, even `Aberdeen and Inverness` or `Dundee via Perth`. A dividing
  place outlasts a new destination.
- Swapped portions, and a return to the booked platform, aren't announced as changes.
- The assists have no limit, but are all placed afresh at each keystroke. 500 keep up with typing, and
  5,000 can take over half a second.

## What's proved

The page reads the lists, works out the trains and the passengers' places, and then words and draws
them. **Only the working out is proved.** What follows holds for every train and platform, as the page
has read them. It says nothing about a run that panics, such as from a number that overflows.

### Coaches and changes

- **Order and orientation follow every reversal.** The coaches that are reversed change ends and each
  faces about, and the others stay as they were. A coach's doors turn with it.
- **Two reversals restore the original,** whether of the whole train, a unit, or some or all of the
  coaches.
- **Each coach appears once.** No train has a coach number twice. None loses a coach unless it's
  detached, or gains one unless it's attached.
- **Each coach has its own destination.** Only a change of destination alters it, and only for the
  coaches that are named. When a train divides, each coach is in just the portion for its
  destination, no town has two portions, and every portion has a coach.
- **A change does what it says and nothing else.** A change to part of a train always reaches at
  least one coach.
- **A change that's understood is only refused for a reason:** the part isn't there or has no coach,
  it breaks the rule on named parts or on times, or the train would have no coaches, too many
  vehicles, a number twice or no stopping mark.
- **A change never spreads past a part that was named.** A line is refused if a change to a part is
  followed by a change to the whole train that doesn't say so. Which changes count as each kind, such as
  that a cancellation is for the whole train, is only tested.
- **Changes apply in the order that's given under [Messages](#messages),** and to no other train. A
  message that's flagged changes no train.
- **A train's timed messages never step back in time,** and a message is only flagged for its time if it
  would.
- **Nothing is dropped without a word.** Each message is applied or flagged, each train gets a card or
  is flagged, and each passenger is listed or flagged. No train has two cards, and no name is on a
  train twice.

### Along the platform

- **Each coach has one position,** as far behind the front as the vehicles ahead of it are long. The
  front is at the stopping mark, or as far short or past as the train was told.
- **Stopping short or past only slides the train.** Every coach moves by that distance, and keeps its
  order, facing and destination. A distance starts and ends just when its rules say.
- **`stops at the mark` undoes every distance.** The train is then just as its other changes would
  have left it.
- **A door beyond the platform's end is never a meeting point.** Every meeting point is at a listed
  door of the right kind that's on the platform, on an unlocked coach. Each coach that has such a door
  has just one point for that need. A cancelled train has none.
- **A missing door is warned of.** Unless the train is cancelled, each of its destinations has either a
  wheelchair meeting point or a warning. The same goes for bicycles and first class, if the train has
  such a door or was booked to.
- **What's off the platform is counted exactly,** both the length of train and the doors where nobody
  could wait.
- **A vehicle or a platform that's accepted makes sense.** A coach has doors within its length, a
  locomotive has none, and the zones run in order from the west end.

### Passengers

- **A passenger is only placed at a current meeting point** of their own train, for their need, on a
  coach that goes to their destination.
- **No coach gets more wheelchairs or bicycles than it has room for, and nobody is unplaced while a
  coach will do.** Anyone who's unplaced has the right reason. Who gets a place first, including that a
  reservation is honoured, is only tested.
- **Assists never change a train, its meeting points or its announcement.**
- **Two passengers clash just when the rule says so,** and then each clashes with the other.
- **Narrowing the assists** keeps all of that member of staff's rows and no others, with the unplaced
  first. There's a warning just when a row is unplaced or has a clash.

### The moved list

The comparing is proved, but not that the saved lists are what staff really know.

- **No moved meeting point is missed or invented,** and respelling a town moves none.
- **Staff are sent to their own coach or else the nearest that will do.** A row says that there's no
  meeting point only if there isn't.
- **No changed passenger is missed or invented** when two lists of passengers are compared. That the
  page compares the right two is only tested.
- **A press only records lists in which every line of the trains has a card.**
- **An edit forgets a train just when its line has been gone for long enough,** and every other train's
  meeting points and passengers stay as staff were told. Which trains have a line, and that the page
  times each edit, saves the answer and uses it for the moved list, are only tested.
- **Neither of the two buttons erases without asking.** Nothing else saves, except to edit a list or to
  record that staff have been told. That an edit keeps the record is only tested. This rests on Stet's
  experimental model of a page.

## What's only tested

- **Reading the five lists is only tested.** That includes which train and which changes a message means,
  its time, the words that say "whole train", "portion" and "all coaches", the shorthand, the numbers and
  destinations of attached coaches, that a count isn't a door, a vehicle's room, an assist's clauses,
  and the destination of someone who gives none. It also includes that capitals don't matter, and that
  a distance from the mark doesn't alter how later messages are read.
- **So are the rules on names:** which words are a town, which spellings are the same town or person,
  and which spelling is shown.
- **So is the wording:** the zones' letters, how a distance is written, the announcements, the warnings,
  the reasons, the labels, the badges and all that's copied.
- **So are the passengers' rows.** The proofs don't cover putting a place, a clash or a lost reservation
  into a row, nor the rows' order beyond the unplaced being first.
- **So is all that the page draws, prints and saves,** including that **Staff have been told** does
  record the lists.

The limits on lengths, counts and distances, and that a stopping mark is on its platform, are checked
as each line is read, and again at run time wherever they aren't proved.

Generated trains and messages are run from text onward, and compared with two plain models that share
no code with the page. The one in site/src/model has every kind of coach list and change, in whole
metres. It's compared on the coaches, the meeting points, the lines left out, and every word of the
announcements and the moved list, and on the passengers' places and clashes. Some of its cards are
read back from the page. The other, in site/src/names, says which names are believed. A test also follows
the example above on the page.

## The code

In site/src, `reading` turns text into values, `rules` has the railway, `convert.stet` runs the steps,
`told` says what staff know and when it's forgotten, `wording` writes the sentences, `desk.stet` has the
state, and `views` draws it. A module's tests are beside it, and a subject that crosses modules has a file
of its own. The page tests share `supervisor.tests`, and the others share `conversions.tests`.

The page uses Stet's look, code field, data table, pane divider, tabs, menus, dialog, toasts and icons.
It leaves these parts:

- It leaves extra/panes' own `Panes`, since the two sides have to stack on a phone and print in full.
- It leaves extra/sortable, since messages are pasted lines of text, and are put in order as text.
- It leaves extra/zoomable, since a diagram is one strip that only has to scroll sideways, and has to
  print.
- It leaves the data table's filter for narrowing the assists, since that ticks several values as they're
  spelled, and this needs one member of staff, whatever the capitals.
- It leaves extra/undo, since a card's change is one line to remove, and typing has the browser's undo,
  within [its limits](#known-limits).
