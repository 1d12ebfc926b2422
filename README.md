# Platform positions

A web page that turns terse coach lists and last-minute messages into a card for each train. A card
has a lettered platform diagram, the places to meet people for the wheelchair door, the bicycle
space and first class, and an announcement. It also places each booked passenger at a door. Beside
the cards are a list of what has moved, and a list of those passengers. There's no server, and the
lists are kept in the browser.

It's written in Stet, whose pages are experimental. It has only been tried in Chromium.

    stet run --watch    # serves it at http://127.0.0.1:8080 (needs Node 22.15 or later)
    stet test           # the page tests need Chromium
    stet prove
    stet release        # writes the site to site/dist

## Using it

The page opens with a made-up morning. Replace its five lists with your own, and the cards follow as
you type. Each list has a guide below it. Capitals matter only in the names of places, and in the
assists they never do. A line that's *flagged* is left out whole, with a reason that says what to do
instead.

| List | A line of it |
|-|-|
| Vehicles | `DF 26 m, first class, wheelchair door 2.5, door 18`, or a unit: `IC5 = DB 2S C DF` |
| Platforms | `P1 280 m, zones every 40, east stop 272, east 5-car stop 205, west stop 8` |
| Trains | `1S11 09:12 Aberdeen P1 east: IC5 + IC5, divides at Perth, rear unit to Inverness` |
| Messages | `1S11 arrives reversed`, `2N40 rear unit detached`, `1H07 now platform 3` |
| Assists | `1S11 Mrs Reid: wheelchair, to Inverness, coach 10, with Ann` |

**Report a change** on a card writes the common messages for you. Once you've passed on the moved
meeting points, press **Staff have been told**, and that list starts again from there. **Print**
prints the cards, the moved list or the assists, whichever is showing.

### Telling staff

While any line of the trains is flagged, **Staff have been told** records nothing, and the page says
which line to mend or delete first. That includes a line that's flagged because of its vehicles or its
platform. A train whose line is deleted leaves the moved list, since that's how departed trains are
cleared. So cancel one that isn't coming.

Once a train's line has been gone for ten minutes, whether or not the page was open, what staff were
told of that train and its passengers is forgotten, and nothing of any other. If it returns, it counts
as added since they were told. If it's back sooner, with no press of **Staff have been told** in
between, nothing is forgotten. **So for a new day's list pasted straight over the old one, use Start
again,** or its trains are taken for yesterday's.

- A line that's only flagged hasn't gone, but one that's made a comment has. A flagged line that
  doesn't start with an id and a time counts for every train whose id is in it.
- The minutes are by the device's clock. A train that an older version of the page deleted counts as
  long gone.

**Forget what staff were told** erases that record for every train, along with any changes that they
haven't heard of, and the moved list starts again from the booked plan. It asks first, and declining
changes nothing. **Start again** asks too, and erases the record with the lists.

What staff were told is kept as lists, and read by today's rules. If an older version of the page
saved them and a train's line in them is flagged, the page names the trains that it can't be sure of,
until the next press. It can't tell if one of their messages now reads differently, so after an update
give staff the cards afresh.

### Assists

A line has a train, a name, a colon, and then these clauses in any order:

- One need: `wheelchair`, `bicycle` or `first class`.
- Either `to` a destination, quoted or not, or `any portion`. With neither, it's the train's booked
  destination, and the line is flagged if the train is booked with several.
- Optionally the reserved `coach`, and `with` a member of staff.

A line is also flagged if it lacks a name or a need, has an unknown or repeated kind of clause, is for
a train with no card, or repeats a name that was accepted for that train. A destination or a reserved
coach that the train doesn't have isn't flagged. All that follows `with` is one person's name. Lists
that were saved before there were assists open with none, and **Start again** erases the assists with
the trains.

**Room.** A coach takes one wheelchair and two bicycles, unless its vehicle has a clause such as
`room for 2 wheelchairs` or `room for 1 bicycle`, from 1 to 20. The vehicle is flagged if it has no
such door, or gives that room twice. First class has no limit.

**Placing.** A coach *will do* if, after all the messages, it has a meeting point for the need, goes to
the passenger's destination and has room left. People are placed in three rounds, each in list order:
those whose reserved coach will do, the others who have a destination, and the others for any portion.
The last two take the lowest-numbered coach that will do. Anyone who isn't in their reserved coach is
marked with its number, placed or not. Anyone left is "Not placed", with the first reason that applies:
the train is cancelled, no coach goes there, no such door is available for them, or it's full.

**Clashes.** One member of staff can't meet two placed passengers at different doors of one train, nor
on two trains timed less than 5 minutes apart, or less than 10 if their platforms now differ, counting
round midnight. Both are marked, each naming the other, and nobody is moved.

**Where they're shown.** Each card lists its own passengers. The Assists tab lists everyone: the
unplaced first, and otherwise by the cards' order and then the list's. It can be narrowed to one member
of staff until you leave the tab, and prints and copies as shown. While anyone is unplaced or clashes,
a warning above every tab counts them. It names nobody, since it's printed on a narrowed list too.

**In the moved list,** above the meeting points, there's a row for each passenger whose place, need or
member of staff isn't what staff were told. That includes anyone who's new, newly placed or unplaced, or
no longer listed while their train has a card. A passenger is known by train and name.

- The booked plan means today's assists on the booked trains.
- Once staff have been told, anyone who wasn't listed then is new, even on a train that was added since.
- A place is a platform, a zone, a coach and a position. So a new reason for not being placed, a new
  destination or a new clash makes no row by itself.
- Someone whose line is flagged counts as no longer listed, and doesn't stop **Staff have been told**.

### Several changes in a line

Once a line has named a unit, a portion or some coaches, any later change in it that reverses,
detaches, locks, unlocks, cancels, reinstates or gives a destination has to name its own part, or say
`whole train` or `all coaches`. Otherwise the line is flagged. So write
`rear unit reversed, rear unit locked`. This goes for a train's own line too.

- The one exception is `arrives reversed`, in just those words, which always means the whole train.
  A platform, a heading and where the train stops aren't among those changes.
- Attaching vehicles names them, so `R3 attached at rear, locked` is flagged. A train's own coach list
  doesn't, and nor does `all coaches`.

### Locomotives

`all coaches reversed` reverses everything from the first coach to the last, and leaves a locomotive
at either end where it is. `arrives reversed` and `whole train reversed` turn every vehicle. No message
detaches just a locomotive.

### Stopping short or past

`stops 10 m short` and `stops 10 m past` move the whole train that far before or after its mark, in
the direction that it's heading, and `stops at the mark` puts it back. They work in a message or on a
train's own line. The distance is from 1 to 100 m, and is written like any other, so `7.5m` will do.
One that's missing or out of range is flagged.

- They always mean the whole train, so they may follow a named part, but are flagged if they name one.
  `whole train` and `all coaches` aren't parts.
- The latest replaces any earlier one. It's measured from whichever mark the train uses, so it lasts
  through a reversal, a change of length or a cancellation.
- Within one line it holds wherever it's written, on the platform and in the heading that the line
  leaves the train with. So `stops 20 m short, now platform 2` stops 20 m short on platform 2.
- It ends when a later line moves the train to a different platform or gives it the other heading, and
  going back doesn't restore it.
- It may put some or all of the train beyond the platform. That isn't flagged: the card says how much
  is off, and those doors aren't meeting points.
- The announcement says "The platform is too short to board coach 1" only if the train, with any
  locomotive, is longer than the platform. Otherwise it says "Because of where this train stops, you
  can't board coach 1", even if the train is at its mark.
- The diagram's label gives where the front really is and the difference, as in "Stop at 262 m, 10 m
  short" or "3-car stop at 45 m, 5 m short". While the difference isn't as booked, the card has a badge,
  such as "Stops 10 m short" or "Stops at the mark", unless the train is cancelled.
- On a train's own line, `rear unit to Wick stops 10 m short` is flagged for its missing comma, and
  isn't taken for a place.

### Times

A message may start with a time, as in a log. Messages still apply from the top, but one is flagged if
its time is earlier than that of the last timed message applied to the same train, and the reason
names that message's line. "Earlier" means by less than twelve hours, counting round midnight, so
00:02 may follow 23:58. An equal time or no time is fine, and other trains' times don't matter.

### Doors

Any clause of a vehicle that gives positions has to have the word "door" or "doors", so `bikes 6` and
`wheelchair space 2` are flagged. So is `bikes 6 at door 7.5`, which has numbers on both sides of that
word. Otherwise every number in a clause that has it is taken for a door. Plain `first class` marks
all of the vehicle's doors. A count goes in a clause of its own, such as `room for 6 bicycles`, and
that number is never a door.

### One name, spelled in two ways

Two names, of a place, a passenger or a member of staff, are the same if they differ only in capitals,
spaces (or having none), straight or curly apostrophes, or a last full stop. That goes everywhere,
including between what staff were told and now. **The rule's limit is that `Jo Ann` and `Joann` are one
person.**

- A train keeps its own spelling of a place, and otherwise takes the first in the list of trains. A row
  for a meeting point that has moved spells the place as staff were told it.
- A place still has to be written in a way that's believed, as below. So if no train's line names
  Alloa, `rear unit to ALLOA` is flagged and left out, though `rear unit to Alloa` isn't.

### Names of places

In a message, a destination or a dividing place is one of these:

- A name that the list of trains has, as a destination or a dividing place, or that this train
  already has. It may be spelled in any of those ways, and the known spelling is kept.
- One word that starts with a capital and isn't all in capitals, as in `rear unit to Alloa`. A word
  is letters, which hyphens or apostrophes may join, so `Alloa?` isn't one.
- Any name in double quotes, straight or curly, as in `rear unit to "Fort William"`. The quotes
  aren't shown, and a known name still keeps its spelling. An empty name is refused.

Otherwise the message is left out whole and flagged. **The rule's limit is that any single
capitalised word is believed,** so `1S11 Running To Time` sends the train to a place called Time.

Quotes work on a train's own line too, for its destination and in its planned changes, but a name in
a planned change only needs a capital, so `rear unit to call additionally at Leuchars` is taken for a
destination there. There and in a message, "to terminate at" and "to divide at" mean the same as
"terminates at" and "divides at".

## The rules, and what's proved

The page reads the lists, works out the trains and the passengers' places, and then words and draws
them. **Only the working out is proved.** The rules below hold for every train and platform, as the
page has read them. Reading, wording, drawing and saving are [only tested](#only-tested), and
REVIEWS.md has the bugs that have been found there.

### Coaches and changes

- **Order and orientation follow every reversal.** The coaches that are reversed change ends and each
  faces about, and the others stay as they were. A coach's doors turn with it.
- **Two reversals restore the original,** whether of the whole train, a unit, or some or all of the
  coaches.
- **Each coach appears once.** No train has a coach number twice. None loses a coach unless it's
  detached, or gains one unless it's attached.
- **Each coach has its own destination.** Only a change of destination alters it, and only for the
  coaches that are named. When a train divides, each coach is in just the portion for its
  destination, and every portion has a coach.
- **A change does what it says and nothing else.** A change to part of a train always reaches at
  least one coach.
- **A change that's understood is only refused for a reason:** the part isn't there or has no coach,
  it breaks the rule on named parts or on times, or the train would have no coaches, too many
  vehicles, a number twice or no stopping mark.
- **A change never spreads past a part that was named.** It's proved that a line is refused if a
  change to a part is followed by a change to the whole train that doesn't say so. Which changes count
  as each kind, such as that a cancellation is for the whole train, is only tested.

### Messages

- **Messages apply from the top, each to its own train alone,** and the changes in one message from
  left to right, except that its distance from the mark comes last. One that's left out changes no train.
- **A train's timed messages never step back in time.** From each one that's applied to the next, the
  clock goes forward by twelve hours at most. A message is only left out for its time if it would
  break that.
- **Nothing is dropped without a word.** Each message is applied or flagged, each train gets a card or
  is flagged, and each passenger is listed or flagged. No train has two cards, and no name is on a
  train twice.

### Along the platform

- **Each coach has one place,** as far behind the front as the vehicles ahead of it are long. The front
  is at the stopping mark, or as far short or past as the train was told.
- **Stopping short or past only slides the train.** Every coach moves by that distance, and keeps its
  order, facing and destination. The latest distance replaces any other, holds wherever it's written in
  its line, and lasts until a later line makes the platform or the heading different.
- **`stops at the mark` undoes every distance.** The train is then just as its other changes would
  have left it.
- **A door beyond the platform's end is never a meeting point.** Every meeting point is at a listed
  door of the right kind, on an unlocked coach, at least 1 m from both ends. Each coach that has such a
  door has just one point for that need. A cancelled train has none.
- **A missing door is warned of.** Unless the train is cancelled, each of its destinations has either a
  wheelchair meeting point or a warning. The same goes for bicycles and first class, if the train has
  such a door or was booked to.
- **What's off the platform is counted exactly,** both the length of train and the doors where nobody
  could wait.
- **A vehicle or a platform that's accepted makes sense.** A coach has doors within its length, a
  locomotive has none, and the zones run in order from the west end.

### Passengers

- **A passenger is only placed at a current meeting point** of their own train, for their need, on a
  coach that goes to their destination.
- **No coach gets more wheelchairs or bicycles than it has room for, and nobody is unplaced while a
  coach will do.** Anyone who's unplaced has the first reason that applies. Who gets a place first,
  including that a reservation is honoured, is only tested.
- **Assists never change a train, its meeting points or its announcement.**
- **Two passengers clash just when the rule under "Clashes" says so,** and then each clashes with the
  other.
- **Narrowing the assists** keeps all of that member of staff's rows and no others, with the unplaced
  first. There's a warning just when a row is unplaced or has a clash.

### The moved list

The list compares each train that has a card with the lists as they were at the last press of **Staff
have been told**. The comparing is proved, but not that those lists are what staff really know. If the
train wasn't in them, or has been forgotten, staff are taken to know its booked meeting points, so
editing its own line makes no row for those.

- **No moved meeting point is missed or invented.** Each old point that's no longer right is listed,
  and so is each current point that's new. A point is still right if its destination has only been
  respelled. Which spellings are one name is only tested.
- **Staff are sent to the best current point** for the same train, need and destination: their own
  coach's if there is one, or else the nearest. A row says that there's none only if there isn't.
- **No changed passenger is missed or invented.** Comparing two lists finds just those who are new,
  gone, or have another place, need or member of staff. That it's given the right two lists of
  passengers is only tested.
- **"Staff have been told" only records lists in which every line of the trains has a card.**
- **An edit forgets a train just when its line has been gone for ten minutes,** or was deleted by an
  older version of the page. Forgetting it leaves every other train's card and passengers as staff were
  told. Which trains have a line, and that the page times each edit, saves the answer and uses it for
  the moved list, are only tested.
- **Start again and Forget what staff were told ask before they erase.** Nothing else saves, except to
  edit a list or to record that staff have been told. That an edit keeps the record is only tested.
  This rests on Stet's experimental model of a page.

### Only tested

- **Reading the five lists.** That includes which train and which changes a message means, its time,
  the words that say "whole train", "portion" and "all coaches", the shorthand, the numbers and
  destinations of attached coaches, that a count isn't a door, a vehicle's room, an assist's clauses,
  and the destination of someone who gives none. It also includes that capitals don't matter, and that
  a distance from the mark doesn't alter how later messages are read.
- **Names:** which words are a place, and which spellings are the same place or person, so that one
  town or one member of staff doesn't become two.
- **The wording:** the zones' letters, how a distance is written, the announcements, the warnings, the
  reasons, the labels, the badges and all that's copied.
- **The passengers' rows.** The proofs don't cover putting a place, a clash or a lost reservation into
  a row, nor the rows' order beyond the unplaced being first.
- **All that the page draws, prints and saves,** including that **Staff have been told** does record
  the lists.

The limits on lengths, counts and distances, and that a stopping mark is on its platform, are checked
as each line is read, and again at run time wherever they aren't proved. The proofs say nothing about a
run that panics, such as from a number that overflows.

Generated trains and messages are run from text onward, and compared with two plain models that share
no code with the page. The one in site/src/model has every kind of coach list and change, in whole
metres. It's compared on the coaches, the meeting points, the lines left out, and every word of the
announcements and the moved list, and on the passengers' places and clashes. Some of its cards are
read back from the page. The other says which names are believed.

## Other rules and limits

- Messages apply from the top, and "front" and "rear" mean the train as the lines above have left it.
  The same reversal twice is two reversals.
- Nothing is guessed. A message that's unclear or impossible is left out whole, the later ones still
  apply, and the page says so above the results and on that train's card. Every coach needs its doors
  listed, and a train needs a stopping mark for its heading and length.
- A vehicle's code may also be a word, so `A K attached at rear` could be one coach or two, and is left
  out. Write `K` or `1A K`.
- A train's line that's left out makes no name known, and a quoted name on a train's line takes its
  spelling only from that line and those above it.
- A name with a comma always needs its quotes, since a comma ends a change. So does a new name that
  reads as a platform, such as Platform or P4a.
- "West" is just the end where zone A starts. A train uses the mark for the shortest trains that it
  counts among, and a locomotive counts as a car there, though it isn't a coach.
- A named unit is always a unit by itself, and so are the loose vehicles beside it. A message about a
  unit that's only locomotives is left out, such as "front unit" of `LOC IC5`, since it may mean the
  next unit.
- A "portion" in a message is a unit. If the train divides and that unit isn't just the coaches for one
  destination, the message is left out.
- A door counts as on the platform if its middle is at least 1 m inside, to leave room for a ramp.
  If a coach has several that would do, the meeting point is at the first that its vehicle lists.
- Coaches are numbered from the front as booked, and keep their numbers. Attached ones go on from the
  highest number in the train, and take the nearest coach's destination. So one may take a detached
  coach's number. The moved list then gives the right place, but says that the same coach has moved.
- Staff follow their own coach if they can, and otherwise go to the nearest that will do, or in a tie
  the one nearer the front.
- Announcements and a card's badges compare with the booked train, which is what passengers expect.
- The assists have no limit, but are all placed afresh at each keystroke. 500 keep up with typing, and
  5,000 take over half a second.
- A train has up to 40 vehicles of up to 100 m, and a platform up to 2,000 m and 26 zones.

## The code

In site/src, `reading` turns text into values, `rules` has the railway, `convert.stet` runs the
steps, `wording` writes the sentences, `absences.stet` says when a deleted train is forgotten,
`desk.stet` has the state, and `views` draws it.

It uses Stet's look, code field, data table, pane divider, tabs, menus, dialog, toasts and icons. It
leaves these parts:

- extra/panes' own `Panes`, since the two sides have to stack on a phone and print in full.
- extra/sortable, since messages are pasted lines of text, and are put in order as text.
- extra/zoomable, since a diagram is one strip that only has to scroll sideways, and has to print.
- The data table's filter, for narrowing the assists, since it ticks several values as they're spelled,
  and this needs one member of staff, whatever the capitals.
- extra/undo, since the fields have the browser's undo, and a card's change is one line to remove.
