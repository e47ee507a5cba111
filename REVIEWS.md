# Reviews

The bugs below are fixed, apart from three that README.md gives as known limits. The owner's answer to
all seven questions was to leave things as they are.

## 2027-01-09, at f72652d

I tried the built site in Chromium, with a mouse, keys and emulated touch, against a model of my own.

- 5,500 random steps in January and in made months, in six sizes of window: the day, hands, diary and
  medal all agreed. After 187 runs of changes, the picture matched a fresh load of that list and day.
- The maker's verdict on 260 random months of 2 to 6 things agreed with a search of every list. So did
  the hints of the twelve months and 60 lucky dips.
- 1,200 random edits in the maker, 23 odd occasions (the allowed ones sent to a fresh browser), and
  some 40 odd or damaged addresses.
- Two tabs, Back, reloads, full and blocked storage, fast typing, and windows from 320 to 1920 wide.

I didn't try a real phone, another browser, a screen reader or the sound.

### Bugs, worst first

1. **Where the calendar wraps, a drag during play can write the wrong throw.**
   - Input: January with the list 3, on a touch screen of 360 by 740. Move the slider to the 9th, tap
     "Carry on", and at once slide a finger straight along from the 1st to the 5th, in about 0.8 s.
   - Right: the list is 4, as it is for the same drag begun on the 2nd. The ticket allows a drag while
     the month plays, and its case 1 says that this one gives 4. Calling it off would be fair too.
   - Seen: the page scrolls 300 pixels under the finger as the juggler reaches the 11th. The list
     becomes **14**, and is saved as the draft. Likewise, the 4th to the 6th gave 13 in place of 2. It
     also happened at 390 by 844, at 800 by 900 from the 15th, and with a mouse.
2. **A lucky dip or a made month promises a star that it never gives.**
   - Input: at `/?dip=gentle&ticket=0`, type `4` `1` `4` `4` `1` `4`, and skip to the end. Then type
     `4` `1` `4`.
   - Right: no promise of a star, since README.md says that these puzzles have no medal.
   - Seen: "Every appointment kept. For the star, do it with 3 numbers." Doing so gives "A perfect
     month!", and no star anywhere. A made month does the same, and made.tests expects those words.
3. **A scrollbar that takes up room breaks two of README.md's rules for the slider.** Both are slight,
   and were seen with desktop Chromium's 15-pixel scrollbar.
   - Input: open `/` at 320 by 640, 320 by 480 or 390 by 480. The slider should be at least 100 pixels
     long. It's 95, 87 and 95. With a phone's scrollbar it's long enough.
   - Input: at 1024 by 702, open `/?first=1-ball&first=2-melon&first=3-teapot&diary=5-ball-x&made=may`,
     type `4` `2`, and skip to the end. The slider should stay still whatever the verdict says. A
     scrollbar appears, and the slider moves 5 pixels up and 5 to the left.

### For the owner to decide

None of these breaks a rule.

- **Should the maker be able to take back a loss?** A double click on an appointment's × takes out that
  one and the next. "Change this month" on another puzzle replaces a half-entered diary, as you chose.
  Neither can be undone.
- **Should "Add a throw" stay where it is?** It moves when it's pressed, so a second click on the same
  spot raises the new throw. From 3, two clicks give 3 4, and not 3 3 3.
- **Should Enter carry on when the slider has the focus?** It does nothing there, though it works after
  typing a list or dragging a throw.
- **Should an occasion have to be visible?** One that's just a zero-width space is accepted.
- **Should an address have a greatest length?** Eight occasions of 20 family emoji are allowed, and make
  one of 12,000 characters. It's more than some hosts accept, though I didn't try one.

## 2027-01-09, a second review, at ff73ab6

The code hasn't changed, so the three bugs above still stand. I tried the built site in Chromium,
where that review didn't look.

- The sound, by measuring its signal: a whole month, a losing change, a muted win, and a first touch.
- Whether the day stays in sight in some 20 sizes of window, most of them short, and turning a phone
  during play.
- Pinch zoom, larger default fonts, dark mode, forced colors, the names that a screen reader is given,
  and whether Tab ever puts the focus under the dock.
- Digits typed in the help and in the menu, dragging the slider past a double catch, typing or
  right-clicking during a drag, double taps on the buttons that lead elsewhere, and leaving during play.
- An input method, undo and right-to-left text in occasions, a six-thing month that needs 7 numbers,
  and a win in a page that Back had restored after another tab won.

I found no wrong verdict, and no lost medal. I didn't try a real phone, another browser or a screen
reader, and I didn't listen.

### Bugs, worst first

1. **In a short window, the calendar is behind the controls for the whole month.**
   - Input: open `/` at 960 by 540, with a mouse or touch, and type `4` `2` Enter.
   - Right: the juggler's day is in sight, as it is at 960 by 720. SPEC.md has the arcs rise over the
     calendar, and the ticket wants to see a change on it at once. There's room for it above the dock.
   - Seen: the page scrolls to show the sky and the juggler, and on all 31 days no date, thing in hand
     or tag can be seen. The dock begins 327 pixels down, and the calendar at 342. Scroll to it by
     hand, and the page hides it again when the juggler reaches the next row. The slider does the
     same. It's also wholly hidden at 911 by 512 and 600 by 560, and partly at 960 by 600 and
     853 by 533.
2. **If the first touch is on the slider, all its notes sound later, in one blast.**
   - Input: open `/` in a fresh browser, on a touch screen of 390 by 844. Before any tap, slide the
     slider to the 31st. Then tap "Watch again".
   - Right: the 1st's note alone, which peaks at 0.09 of full volume. Notes that couldn't sound on
     their own day shouldn't sound on another.
   - Seen: the slide is silent, and the tap plays its 27 notes together. The signal peaks at **2.21**
     of full volume, which is 13 times the peak of a whole won month with its fanfare, and more than a
     speaker can be sent. Sliding to the 18th and tapping "Carry on" gave 1.18. After any earlier tap,
     the same slide peaks at 0.17.
3. **A larger default font pushes "How to play" and the mute button out of the window.**
   - Input: set the browser's font size to 20 pixels, and open `/` at 1280 by 800.
   - Right: the page fits the window's width, and the slider is at least 100 pixels long, as README.md
     says.
   - Seen: the page is 1,515 wide, and those buttons can only be reached by scrolling sideways. It
     overflows at 1366 and 1440 too. At 360 wide the slider is 98 pixels long, or 45 with a font of 24.
4. **A right-to-left caption loses its beginning, and not its end.** This is slight.
   - Input: in the maker, have appointments on the 11th to the 14th, with `عيد ميلاد أمي` on the 13th,
     and play the month at 1000 by 740.
   - Right: the caption is cut short, as README.md says, so it begins with `عيد`.
   - Seen: it has just the last two letters, `مي`, and "…". Hebrew does the same. The diary is right.
5. **"Back to the calendar" can open a month that's already won.** This is slight too.
   - Input: in a fresh browser, open `/?month=smarch`, follow "Back to the calendar", and win January
     with `4` `2`. Press the browser's Back, and follow that link again.
   - Right: February, since README.md says that an address with no month opens the first that hasn't
     been won.
   - Seen: January. A reload of the same address gives February.

### For the owner to decide

- **Should a sideways swipe move the calendar once it's zoomed in?** On a touch screen of 844 by 390,
  pinch to zoom in, and swipe along the dates to see more of them. The view doesn't move. A swipe to
  the right aims a throw instead, which turned 4 2 into 13 2 and saved it as the draft, with no undo.
- **Should `/index.html` open the game?** It says "There's no month at this address."
