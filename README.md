# Thrown Into Next Week

A puzzle about a juggler whose throws stay up for days. The diary says that the red ball is needed
for Tuesday's match and the melon for Sunday lunch. You write a short list of throws, which repeats
all month, and then watch what comes down when. Jugglers will know the notation as siteswap.

Set the list with the buttons, type it (`4` `2` Enter), or drag from a day to where its throw should
land. Then start the month, and use the slider to look back through it. There are twelve months to
win, with a star for using the shortest list, and a lucky dip that makes up more. A lucky month's
address gives a friend the same puzzle. Your lists and stars are kept in your browser.

It's written in Stet, whose pages are experimental, and it has only been tried in Chromium.

    stet run --watch    # serves it at http://127.0.0.1:8080
    stet test           # runs the tests, some of which need Chromium
    stet prove          # proves the claims
    stet release        # writes the site to site/dist, to be served at the top of a site

## The rules

1. A throw of a given number lands exactly that many days later.
2. Nothing appears or vanishes.
3. Two landings on one day always end the run.
4. An appointment is kept only when its thing is the one in hand.

The brief left the rest open, and this page decides it as follows.

- Everything is still in the air from last month, and comes down on the first few days.
- A list has 1 to 7 throws, each of 1 to 14 days. There's no 0, since there's a throw every day.
- On a day when nothing lands, that day's number goes unused. The run goes on, but can't be won.
- Nothing is in hand at a double catch, so an appointment on that day is missed.
- To win, catch one thing on every day and keep every appointment. What would land after the
  month's last day doesn't count.
- Hints are free, and any month can be played at any time.

## What's proved

These hold for every puzzle and every list. The claims are in site/src/rules.

- All four rules hold of the run that's worked out, and only a double catch ends one early.
- A run counts as won just when one thing lands on every day and every appointment is kept.
- At any moment of a replay, the list of things that's handed to the drawing has each of the month's
  things once. An appointment is ticked just when its day has come and it was kept.
- A month has a medal just when the list that's saved for it wins. Of a saved win and a new one,
  the list that's chosen to keep is never the longer.
- The list behind the hints wins. That's because the search plays each list before it offers it.

## What's only tested

- All that the page draws and says, and its controls, saving and choice of notes. Page tests read
  back the calendar, the arcs, the diary and the verdict, and compare them with answers that were
  worked out by hand or by a separate model.
- That the search misses no list, which is what "shortest" and the stars rest on. It's compared with
  trying every list of up to four throws, and with a counting formula for some longer ones.
- That each of the twelve months, and 600 sampled lucky dips, has just one shortest solution.
- That a list can only win if its average is the number of things.

How it looks was checked by eye. Nobody has listened to the sound, or tried a screen reader.

## The code

| In site/src | What it has |
|-|-|
| rules/ | The rules (begin with run.stet), the solver and the puzzles, with no vars or views |
| game.stet | The state of one go at one puzzle |
| picture/ | The SVG: the calendar, the arcs, the things and the juggler |
| desk/ | The list's editor, the controls, the verdict and the diary |

It uses Stet's look, icons, dialog, menus, tooltips and key caps. It leaves these parts:

- **shortcuts' listener,** since what a key does here depends on which throw has the focus.
- **tabs,** since the months are links with addresses.
- **data_table,** since the diary is five lines at most, with nothing to sort or filter.
- **sortable,** since moving a throw changes where it lands, so reordering isn't a useful edit.
- **zoomable,** since dragging aims a throw. On a phone the calendar wraps instead.
