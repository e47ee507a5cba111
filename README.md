# Thrown Into Next Week

A puzzle about a juggler whose throws stay up for days. The diary says that the red ball is needed
for Tuesday's match and the melon for Sunday lunch. You write a short list of throws, which repeats
all month, and then watch what comes down when. Jugglers will know the notation as siteswap.

Set the list with the buttons, type it (`4` `2` Enter), or drag from a day to where its throw should
land. Then start the month, and use the slider to look back through it. Change the list on any day,
and you stay there to see what that does. There are twelve months to win, with a star for using the
shortest list, and a lucky dip that makes up more. A lucky month's address gives a friend the same
puzzle. Your lists and stars are kept in your browser, and "My best list" brings back the one that
won a month.

"Make a month" sets a puzzle from your own diary. It says whether that can be juggled, and gives it
an address to send to a friend.

It's written in Stet, whose pages are experimental, and it has only been tried in Chromium.

    stet run --watch       # serves it at http://127.0.0.1:8080
    stet test --scripts    # runs the tests, some of which need Chromium and node
    stet prove             # proves the claims
    stet release           # writes the site to site/dist, to be served at the top of a site

## The rules

1. A throw of a given number lands exactly that many days later.
2. Nothing appears or vanishes.
3. Two landings on one day always end the run.
4. An appointment is kept only when its thing is the one in hand.

The brief left the rest open, and it's decided as follows.

- Everything is still in the air from last month, and comes down on the first few days. No puzzle
  can have a thing arrive after the 14th, since no throw stays up for longer.
- A sentence beside the diary says when the things first come down, in every month and lucky dip. It
  names just the things and days that the run begins with, each thing once and in order of date. It's
  the same whatever the list is, and however far the month has played.
- A list has 1 to 7 throws, each of 1 to 14 days. There's no 0, since there's a throw every day.
- Empty hands lose the month, even with every appointment kept, since the juggler makes one throw a
  day and can't with nothing in hand. That day's number goes unused, and the run goes on.
- Nothing is in hand at a double catch, so an appointment on that day is missed.
- To win, catch one thing on every day and keep every appointment. What would land after the
  month's last day doesn't count.
- A press on the calendar has to move more than 8 pixels to aim a throw. Escape calls a drag off, and
  so does the calendar rewrapping.
- A button that has nothing left to do is dimmed and announced that way, but keeps the focus. Enter
  on it does nothing, and Tab goes on from it.
- The slider and the start button stay still whatever the verdict says, in windows down to 320 wide.
  Where they're docked along the bottom, the verdict is above them and grows upward.
- Hints are free, and any month can be played at any time. An address with no month opens the first
  that hasn't been won, even on a reload.
- "My best list" is there just when the open month has a medal, so never in a lucky dip or a made
  month. It gives the list that's kept for that medal, which wins the month and earns that medal.
  Like any edit, that keeps your place and is saved as the draft. If the editor already has that
  list, nothing changes.
- A win with a longer list says how short a list can be. One of the twelve months offers "the star"
  for that, and a lucky dip or a made month offers "a perfect month", since it has no medal.
- There's no general undo. A digit that's typed outside the list begins a new one, and if two tabs
  edit the same month, the later edit is the one that's kept.
- A saved list that can't be read costs only its own puzzle's medal or draft, and the others outlast
  later saves. If nothing at all can be made out of the wins, or of the drafts, those start afresh.
- Tags and their captions never overlap. A caption without room is cut short with "…".
- No arc passes behind the month's title or its sentence.

## The window and the sound

These must always hold.

1. While the month plays, the juggler's day is in sight, unless you're holding or scrolling the page.
2. A drag never writes a throw that you didn't aim.
3. A note sounds when it's due, or not at all.

The other rules are these.

- With any font from 16 to 24 pixels, in any window from 320 wide, with a scroll bar or without,
  nothing needs sideways scrolling and the slider is at least 100 pixels long. The words grow with the
  font, apart from those in the picture, which grow with the window, and the digits of a list that's
  too long for its row.
- The controls are docked along the bottom of a window that's under 1000 wide, if it's at least 500
  high and 30 times the font's size. That's 600 for a font of 20, and 720 for one of 24.
- The juggler's day is its date, the thing in hand and its tag. The page scrolls to keep those wholly
  in sight and clear of the dock, and shows the sky above them only if there's room. That takes a
  window at least 190 high.
- Where the controls are docked, the page follows the slider too. Elsewhere that would take the
  slider away from you.
- While you press on the page, anywhere but the slider, it holds still and the month plays on. It
  follows the juggler again once you let go, or the drag is called off.
- If you scroll during play, the page comes back to the juggler a second after you stop. A month that
  has stopped stays where you scroll it, until its day changes.
- A browser allows no sound before the first tap, click or key, so a first slide of a finger is
  silent. A note waits at most 0.15 s for the audio to start, and an interruption such as a call
  drops whatever was still to sound.

## Keeping your place

These must always hold.

1. Changing the list doesn't lose your place.
2. After a change, nothing that's shown is left over from the old list.
3. A change never costs you a medal, and never earns one with a list that loses.

The other rules are these, for every puzzle and every way of changing the list.

- Your day is the one that the slider showed when you last moved it, skipped or stopped playing. A
  change leaves you on it, with the new list shown as if it had been used from the 1st.
- A change while the month plays stops it on the last whole day that it reached, which becomes your
  day. One that's made while it's paused between two days goes back to the earlier of them.
- If the new list has a double catch before your day, the run still ends there, so that's what is
  shown, with "Watch again". Your day is remembered, and you're back on it once a list gets that far.
  "Skip to the end" is dimmed meanwhile, and leaves your day alone.
- The slider and "Skip to the end" stop at a double catch, so using them can make that your day.
- On the month's last day, a change gives the new list's closing words at once. A win there has its
  medal, fanfare and fireworks, even straight after another, or partway through typing a longer list.
  On an earlier day a list earns nothing, and a change that doesn't win makes no sound.
- An edit that leaves the list as it was isn't a change, so it doesn't stop the month.
- Your day isn't saved. A reload, or opening another puzzle, begins at the start.

## Making a month

These must always hold.

1. The maker says that a month can be juggled just when some list wins it, and nobody is ever given
   a month to play that can't be won.
2. When the maker blames an appointment, what it says is true, and each thing that it offers really
   lets the diary be kept through that day.
3. A made month's address gives back exactly the month that was made.

The other rules are these.

- "Make a month" opens the maker as it was left, or at first with a copy of January. "Change this
  month", on any puzzle, replaces what's in it with a copy of that puzzle. If two tabs edit it, the
  later edit is the one that's kept.
- A month of 2027 has 2 to 6 different things, each first coming down on its own day from the 1st to
  the 14th. It has 1 to 8 appointments, at most one a day. Each has a date in that month, one of its
  things, and an occasion of 1 to 20 characters, not all spaces, which is shown just as typed.
- A character is what a reader would count as one, so a flag or a letter with its accent is one. Any
  kind of white space counts as a space.
- The maker never drops, alters or reorders an entry. One that breaks a limit is marked with the
  reason, and so are both of two that clash. There's no verdict until they're mended. A new
  appointment has no occasion yet, so it starts out marked.
- The verdict gives no list away. It says with how few numbers the month can be juggled, and how many
  lists of that length win. Or else it blames the first landings, if no list catches one thing a day.
  Or else it names the earliest appointment that can't be kept along with all the earlier ones, and
  every thing that could be in hand then instead, in a run that catches one thing a day all month.
- A made month plays by all the rules above, with its diary in order of date. Any shortest list earns
  "A perfect month!". It has no medal, and keeps a draft of its own, which it shares only with the
  same entries in another order. After a win it offers "Change this month".
- An address whose month can't be read, breaks a limit or can't be juggled says so, offers the way
  back to the calendar, and changes nothing that's saved. That includes `/?month=smarch`, and a
  lucky dip whose `dip` or `ticket` is missing or wrong.

### A made month's address

    /?first=1-ball&first=2-melon&first=3-teapot&diary=5-ball-the+match&made=january

| Parameter | Its value |
|-|-|
| `first`, for each thing | `DATE-THING`, which says when it first comes down |
| `diary`, for each appointment | `DATE-THING-OCCASION` |
| `made`, once | The month's name, in lower case |

The things are `ball`, `melon`, `teapot`, `umbrella`, `cake`, `cat`, `trumpet`, `boot` and `piano`.
An occasion is escaped as in any query, so `Tom & Jo` is `Tom+%26+Jo`. The parameters may come in any
order, and others are ignored. The maker puts the month last, so that an address which was cut short
in a message is refused, and isn't taken for a smaller puzzle. The maker itself is at `/?maker`.

## Known limits

- A swipe along the calendar aims a throw even when you're zoomed in, and doesn't move the view.
- A right-to-left caption that has no room is cut at its beginning. The diary has it whole.
- After the browser's Back, "Back to the calendar" can open a month that's already won.
- If a verdict makes a scroll bar appear, the slider shifts by a few pixels, as does the calendar.

## What's proved

The proofs are about the answers that the page works out, for every puzzle and every list that a
player can write. The steps on either side of those answers are only tested: turning a key, a click or
a drag into a change, drawing an answer or putting it into words, and saving it. No proof rules out a
panic, or a call that never ends. REVIEWS.md has the bugs that a review found.

**Playing a month**

- Every run keeps the four rules, and only a double catch ends one early.
- A run is won just when one thing lands on every day and every appointment is kept.
- The closing words are "Bravo!" or "A perfect month!" just when the run was won.
- At any moment, even between two days, each thing is on just one flight, and it's the right one. The
  flights that have landed, and what was in hand on each day so far, are right too.
- Once its day has come, an appointment is kept if its thing was in hand, and missed if it wasn't.
  It's "Never reached" only when the run has ended before it.
- The diary has all the appointments and no others, in order of date. The same goes for the first
  landings in the sentence about last month, and every run begins with those landings.

**Changing the list**

- Changing, adding or removing a throw leaves the others as they were.
- A change keeps your day, or the earlier day if you were between two. If the new list has a double
  catch before your day, you get that day instead.
- A list counts as a win just when it wins the month and you're on the month's last day.

**Hints and medals**

- If any list wins, the hints have one that does, and no shorter list wins.
- A list can only win if its average is the number of things.
- A month has a medal just when the list that's saved for it wins. That medal is the star just when no
  shorter list would have won.
- After a win, the list to keep is a winning one, and earns the better of the old medal and the new.
- One of the twelve months has a best list just when it has a medal. It's the saved list, it wins, and
  it earns that medal.

**Making a month**

- The maker finds a fault just when a month breaks a limit. Counting characters and knowing spaces are
  left to Stet's unicode library.
- It says that a month can be juggled just when some list wins it. The length that it gives is the
  shortest that wins, and its count of the winning lists of that length is exact.
- It blames the first landings just when no list catches one thing a day.
- Otherwise it blames the earliest appointment that can't be kept along with all the earlier ones,
  while catching one thing a day. It offers just the things that could be in hand then instead. Take
  any of them and drop the later appointments, and the month can be won.
- Occasions make no difference to whether a month can be juggled, or to what's blamed.
- The address that the maker writes reads back as exactly the month that was made.
- Once a month has been read from an address, it's accepted just when it's within the limits and can
  be won. That's checked each time.

**The picture**

- A flight's curve is given the right days to begin and end on, however long it is.
- When the calendar wraps, each date is in just one row.
- The room for a caption stays in its row, and goes at most halfway to any other tag there.

## What's only tested

- All that the page draws, including turning days into coordinates, putting each arc in its rows and
  keeping each thing inside the picture. read_back.tests compares the arcs, the things, the calendar,
  the diary and its sentence with a separate model. It tries every month, every height and each width
  of calendar, two made months, and a sample of lucky dips, lists and moments, on and between days.
- The page's other words, and its controls, saving and choice of notes. Page tests compare them with
  answers that were worked out by hand.
- That the page saves the list that was chosen to keep, and that a lucky dip or a made month has no
  medal or "My best list". That a list wins is checked each time that it's saved for a medal.
- That each kind of change keeps your place, stops the month and saves a win, and that nothing of the
  old list is still drawn. keep_place.tests also compares random steps in January with a separate
  model, and read_back.tests reads the whole picture back after changes.
- The maker's fields, calendar and saving, and which entry it marks and why. Its verdict is also
  compared with a separate model that tries every list, for months of two or three things.
- That an address survives the clipboard and the browser, and then opens the game. That one which was
  written by hand is read rightly, that one which was cut short is refused, and that a bad one saves
  nothing.
- That tags and captions don't overlap at 1280, 800 and 360 wide, and that the arcs clear the title.
- That a star is promised just where the shortest list earns one.
- That the juggler's day is in sight, in 14 sizes of window, and above the tallest dock with larger
  fonts. That the page holds still under a mouse or fingers, and gives way to a scroll.
- That each screen fits its window and the slider is long enough, with five fonts at eleven widths.
- That no note sounds late, by measuring the signal after a first slide and after interruptions.
- That an unreadable saved list costs no other, for 15 kinds of damage.
- That the controls stay still and the verdict stays in sight, in 14 sizes of window.
- That each of the twelve months, and 600 sampled lucky dips, can be won and has just one shortest
  solution. That making up a dip comes to an end is only tested too. All 300,000 dips passed that
  test in a run by hand, and none took more than 11 tries to make.
- That the weekdays and the months' lengths are those of 2027.

The verdict's speed was measured by hand. For the fullest month it took under 0.1 s, and under 0.3 s
with the processor slowed four times. A change on that month's last day was drawn in under 0.1 s even
then. How it looks was checked by eye, and that a second win restarts the fireworks by hand. Nobody
has listened to the sound, or tried a real phone or a screen reader.

## The code

| In site/src | What it has |
|-|-|
| rules/ | The rules (begin with run.stet), the solver, the puzzles, and a made month's limits, verdict and address, with no vars or views |
| rules/proofs/ | Why the solver misses no list, and why a diary makes no difference to a run |
| game.stet | The state of one go at one puzzle |
| picture/ | The SVG: the calendar, the arcs, the things and the juggler, and the scrolling that follows it |
| desk/ | The list's editor, the controls, the verdict and the diary |
| maker/ | The maker's fields, calendar and verdict, and the buttons that lead to it and from it |

The claims are in rules/, challenge.stet, wording.stet, maker/reasons.stet, picture/curves.stet and
picture/layout.stet. The scripts in test/ drive the built site in Chromium, for what a page test
can't set or hear: the font, a scroll bar and real audio.

It uses Stet's look, icons, dialog, menus, toasts, tooltips and key caps. It leaves these parts:

- **shortcuts' listener,** since what a key does here depends on which throw has the focus.
- **tabs,** since the months are links with addresses.
- **data_table,** since a diary is eight lines at most, with nothing to sort or filter. In the maker
  they're plain fields, which are always open for editing.
- **combobox,** since the maker's choices are short and fixed, and a phone has its own picker.
- **sortable,** since moving a throw changes where it lands, so reordering isn't a useful edit.
- **zoomable,** since dragging aims a throw. On a phone the calendar wraps instead.
