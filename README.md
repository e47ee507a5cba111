# Thrown Into Next Week

This is a puzzle about a juggler whose throws stay up for days. The diary says that the red ball is
needed for Tuesday's match and the melon for Sunday lunch. You write a short list of throws, which
repeats all month, and try to have each thing come down on the day that it's needed. Jugglers will
know the notation as siteswap.

There are twelve months to win, and a lucky dip that makes up more. You can also make a month from
your own diary, and send its address to a friend. Your lists and medals are kept in your browser.

## Run it, and win January

You need Stet and node. Stet's pages are experimental, and this one has only been tried in Chromium.

1. Start the page from this folder.

       stet run --watch

2. Open <http://127.0.0.1:8080/?month=january>. The red ball, the melon and the teapot will come down
   on the 1st, 2nd and 3rd. The diary needs them on the 5th, 10th and 19th.
3. Type `4` and then `2`. The ball will go up on the 1st for four days, and so be back for the match on
   the 5th. The melon will go up on the 2nd for two days, and then the list begins again.
4. Press Enter. The month plays for about ten seconds, and the page says "A perfect month!". January
   now has a star, and "On to February" opens the next puzzle.

You can also set the list with its buttons, or drag from a day to where its throw should land. The
slider looks back through the month, and "Hint" gives away the shortest list a throw at a time.

These commands check the page and publish it.

    stet test --scripts    # runs the tests, some of which need Chromium
    stet prove             # proves the claims
    stet release           # writes the site to site/dist, to be served at the top of a site

## Rules that must always hold

1. A throw of a given number lands exactly that many days later.
2. Nothing appears or vanishes.
3. Two landings on one day always end the run.
4. An appointment is kept only when its thing is the one in hand.
5. Changing the list doesn't lose your place, and nothing that's shown is left over from the old list.
6. A change never costs you a medal, and never earns one with a list that loses.
7. A drag never writes a throw that you didn't aim.
8. While the month plays, the juggler's day is in sight, unless you're holding or scrolling the page.
9. A note sounds when it's due, or not at all.
10. The maker says that a month can be juggled just when some list wins it, and nobody is ever given a
    month to play that can't be won.
11. When the maker blames an appointment, what it says is true, and each thing that it offers really
    lets the diary be kept through that day.
12. A made month's address gives back exactly the month that was made.

## The other rules

### Playing a month

- Everything is still in the air from last month, and first comes down by the 14th. A sentence beside
  the diary gives those days in order, and is the same whatever the list or the day.
- A list has 1 to 7 throws, each of 1 to 14 days.
- To win, catch one thing on every day and keep every appointment. What would land after the month's
  last day doesn't count.
- Empty hands lose the month, but the run goes on, and that day's number goes unused. Nothing is in
  hand at a double catch, so an appointment on that day is missed.
- A shortest list wins "A perfect month!", and a longer win is told how short a list can be. Hints are
  free, and any month can be played at any time.
- Only the twelve months have medals, which are a tick for a win and a star for a shortest list. So
  only they promise a star, and only they offer "My best list", once they're won. That brings back the
  list behind the medal, as a change like any other.
- Each puzzle saves its latest list as its draft. There's no undo, and if two tabs edit the same
  puzzle or the maker, the later edit is kept.
- A saved list that can't be read costs only its own puzzle's medal or draft. If nothing at all can be
  made out of the wins, or of the drafts, those start afresh.

### Changing the list

- A digit that's typed outside the list begins a new one.
- A press on the calendar has to move more than 8 pixels to aim a throw. Escape calls a drag off, and
  so does the calendar rewrapping.
- A change stops the month and leaves you on your day, with the new list shown as if it had been used
  from the 1st. An edit that leaves the list as it was isn't a change.
- Your day is the last whole day that you got to by playing, sliding or skipping, all of which stop at
  a double catch. It isn't saved, so a reload or another puzzle begins at the start.
- If the new list has a double catch before your day, that's what is shown, with "Watch again", and
  "Skip to the end" is dimmed. You're back on your day once a list gets that far.
- On the month's last day, a change gives its closing words at once. Each win there has its medal,
  fanfare and fireworks, even partway through typing a longer list. Any other change earns nothing and
  makes no sound.

### Making a month

- "Make a month" opens the maker as it was left, or at first with a copy of January. "Change this
  month", on any puzzle, replaces what's in it with a copy of that puzzle.
- A month of 2027 has 2 to 6 different things, each first coming down on its own day from the 1st to
  the 14th. It has 1 to 8 appointments, at most one a day. Each has a date in that month, one of its
  things, and an occasion of 1 to 20 characters, not all white space, which is shown just as typed. A
  flag, or a letter with its accent, counts as one character.
- The maker never drops, alters or reorders an entry. One that breaks a limit is marked with the
  reason, and so are both of two that clash. There's no verdict until they're mended. A new
  appointment has no occasion yet, so it starts out marked.
- The verdict gives no list away. It says with how few numbers the month can be juggled, and how many
  lists of that length win. Or else it blames the first landings, if no list catches one thing a day.
  Or else it names the earliest appointment that can't be kept along with all the earlier ones, and
  every thing that could be in hand then instead, in a run that catches one thing a day all month.
- A made month plays like any other, with its diary in order of date, and offers "Change this month"
  after a win. It shares its draft only with the same entries in another order.

### Addresses

| Address | What it opens |
|-|-|
| `/?first=1-ball&first=2-melon&first=3-teapot&diary=5-ball-the+match&made=january` | A made month |
| `/?maker` | The maker |
| `/?dip=tricky&ticket=2027` | A lucky dip, which is the same puzzle for everyone |
| `/?month=may` | One of the twelve months |
| `/` | The first month that hasn't been won, even on a reload, or January once they all have |

- If an address has parameters from several rows, the highest row wins. They may come in any order,
  and others are ignored.
- A made month has a `first=DATE-THING` for each thing, a `diary=DATE-THING-OCCASION` for each
  appointment, and one `made`. The things are `ball`, `melon`, `teapot`, `umbrella`, `cake`, `cat`,
  `trumpet`, `boot` and `piano`. An occasion is escaped as in any query, so `Tom & Jo` is `Tom+%26+Jo`.
  The maker puts `made` last, so that an address which was cut short isn't taken for a smaller puzzle.
- An address whose month or ticket can't be read, breaks a limit or can't be juggled says so, offers
  the way back to the calendar, and changes nothing that's saved.

### The window and the sound

- With any font from 16 to 24 pixels, in any window from 320 wide, nothing needs sideways scrolling and
  the slider is at least 100 pixels long. The words grow with the font, apart from those in the picture
  and the digits of a list that's too long for its row.
- The slider and the start button stay still whatever the verdict says. They're docked along the bottom
  of a window that's under 1000 wide, if it's at least 500 high and 30 times the font's size, and there
  the verdict is above them and grows upward.
- The page scrolls to keep the juggler's date, thing in hand and tag in sight and clear of the dock,
  which takes a window at least 190 high. It shows the sky too if there's room. It follows play in any
  window, but the slider only where there's a dock, since elsewhere that would take the slider away.
- While you press anywhere but the slider, the page holds still and the month plays on, until you let
  go or the drag is called off. If you scroll during play, it comes back a second after you stop. A
  month that has stopped stays where you scroll it, until its day changes.
- Tags and their captions never overlap, and a caption without room is cut short with "…". No arc
  passes behind the month's title or its sentence.
- A button that has nothing left to do is dimmed and announced that way, but keeps the focus.
- A browser allows no sound before the first tap, click or key, so a first slide of a finger is silent.
  A note waits at most 0.15 s for the audio to start, and an interruption such as a call drops whatever
  was still to sound.

## Known limits

- A swipe along the calendar aims a throw even when you're zoomed in, and doesn't move the view.
- A right-to-left caption that has no room is cut at its beginning. The diary has it whole.
- After the browser's Back, "Back to the calendar" can open a month that's already won.
- If a verdict makes a scroll bar appear, the slider shifts by a few pixels, as does the calendar.

## What's proved

The proofs are about the answers that the page works out, for every puzzle and every list that a
player can write. No proof rules out a panic, or a call that never ends.

- **A run** keeps rules 1 to 4, and only a double catch ends one early. It's won just when one thing
  lands on every day and every appointment is kept, and just then are the closing words "Bravo!" or "A
  perfect month!".
- **At any moment,** even between two days, each thing is on just one flight, and it's the right one.
  So are the flights that have landed, and what was in hand on each day so far. Once its day has come,
  an appointment is kept if its thing was in hand, and missed if it wasn't. It's "Never reached" only
  when the run has ended before it.
- **The diary** has all the appointments and no others, in order of date. The same goes for the first
  landings in the sentence about last month, and every run begins with those.
- **Changing, adding or removing a throw** leaves the others as they were. It keeps your day, unless
  the new list has a double catch before then. A list counts as a win just when it wins the month and
  you're on the last day.
- **The hints** have a winning list if there is one, and no shorter list wins. A list can only win if
  its average is the number of things.
- **A month has a medal** and a best list just when the list that's saved for it wins. The best list is
  that one, and the medal is the star just when no shorter list would have won. After a win, the list
  to keep is a winning one, and earns the better of the old medal and the new.
- **The maker** finds a fault just when a month breaks a limit, though counting characters and knowing
  spaces are left to Stet's unicode library. Its verdict is the one that "Making a month" describes,
  with an exact length, count and offer, and occasions make no difference to it. If you take any thing
  that it offers and drop the later appointments, the month can be won.
- **The query that the maker writes** reads back as exactly the month that was made. Once a month has
  been read from a query, it's accepted just when it's within the limits and can be won, which is
  checked each time.
- **In the picture,** a flight's curve is given the right days to begin and end on, and each date is in
  just one row. The room for a caption stays in its row, and goes at most halfway to any other tag.

## What's only tested

The steps on either side of those answers are only tested. They turn a key, a click, a drag or an
address into a change, and then draw the answer, put it into words, sound it and save it.

- The arcs, the things, the calendar and the diary are read back and compared with a separate model.
  So are random steps through January, and the maker's verdict on months of two or three things.
- The other words, the controls, the maker's fields, what each address opens, the choice of notes and
  what's saved are compared with answers that were worked out by hand. That a list wins is also checked
  each time that it's saved for a medal.
- Dragging, scrolling, the fit of each screen and the timing of the sound are measured in Chromium.
- Tests show that the twelve months and a sample of lucky dips can be won, with just one shortest list
  each, and that the calendar is that of 2027. That making up a dip comes to an end is only tested too,
  though all 300,000 passed in a run by hand.

Speed was measured by hand, and the fullest month was judged in under 0.1 s. The look and the fireworks
were checked by eye. Nobody has listened to the sound, or tried a real phone or a screen reader.

## The code

| In site/src | What it has |
|-|-|
| rules/ | The rules (begin with run.stet), the solver, the puzzles, and a made month's limits, verdict and query, with no vars or views |
| app.stet, links.stet | The screens, and the addresses that lead to them |
| game.stet | The state of one go at one puzzle |
| picture/ | The SVG, the drags on it, and the rule for when the page scrolls, in following.stet |
| desk/ | The list's editor, the controls, the verdict and the diary |
| maker/ | The maker's fields, calendar and verdict, and the buttons that lead to it and from it |

The player's "first landing" is an `Arrival` in the code. site/style.css names each kind of window that
the styles tell apart.

The claims are in rules/, challenge.stet, wording.stet, maker/reasons.stet, picture/curves.stet and
picture/layout.stet. Tests sit beside their subject, and share the steps in helpers.tests, the puzzles
in samples.tests and the model in model.tests. The scripts in test/ drive the built site for what a page
test can't set or hear, which is the font, a scroll bar, the mouse's right button and real audio.

The page uses Stet's look, icons, dialog, menus, toasts, tooltips and key caps. It leaves these parts:

- **shortcuts' listener,** since what a key does here depends on which throw has the focus.
- **tabs,** since the months are links with addresses.
- **data_table,** since a diary is eight lines at most, with nothing to sort or filter. In the maker
  they're plain fields, which are always open for editing.
- **combobox,** since the maker's choices are short and fixed, and a phone has its own picker.
- **sortable,** since moving a throw changes where it lands, so reordering isn't a useful edit.
- **zoomable,** since dragging aims a throw. On a phone the calendar wraps instead.
