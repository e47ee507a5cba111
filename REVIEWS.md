# Reviews

## 2027-01-09, at f72652d

I tried the built site in Chromium, with a mouse, keys and emulated touch, against a model of my own.

- 5,500 random steps in January and in made months, in six sizes of window: the day, hands, diary and
  medal all agreed. After 187 runs of changes, the picture matched a fresh load of that list and day.
- The maker's verdict on 260 random months of 2 to 6 things agreed with a search of every list. So did
  the hints of the twelve months and 60 lucky dips.
- 1,200 random edits in the maker, 23 odd occasions (the allowed ones sent to a fresh browser), and
  some 40 odd or damaged addresses.
- Two tabs, Back, reloads, full and blocked storage, fast typing, and windows from 320 to 1920 wide.

I didn't try a real phone, another browser, a screen reader or the sound.

### Bugs, worst first

1. **Where the calendar wraps, a drag during play can write the wrong throw.**
   - Input: January with the list 3, on a touch screen of 360 by 740. Move the slider to the 9th, tap
     "Carry on", and at once slide a finger straight along from the 1st to the 5th, in about 0.8 s.
   - Right: the list is 4, as it is for the same drag begun on the 2nd. The ticket allows a drag while
     the month plays, and its case 1 says that this one gives 4. Calling it off would be fair too.
   - Seen: the page scrolls 300 pixels under the finger as the juggler reaches the 11th. The list
     becomes **14**, and is saved as the draft. Likewise, the 4th to the 6th gave 13 in place of 2. It
     also happened at 390 by 844, at 800 by 900 from the 15th, and with a mouse.
2. **A lucky dip or a made month promises a star that it never gives.**
   - Input: at `/?dip=gentle&ticket=0`, type `4` `1` `4` `4` `1` `4`, and skip to the end. Then type
     `4` `1` `4`.
   - Right: no promise of a star, since README.md says that these puzzles have no medal.
   - Seen: "Every appointment kept. For the star, do it with 3 numbers." Doing so gives "A perfect
     month!", and no star anywhere. A made month does the same, and made.tests expects those words.
3. **A scrollbar that takes up room breaks two of README.md's rules for the slider.** Both are slight,
   and were seen with desktop Chromium's 15-pixel scrollbar.
   - Input: open `/` at 320 by 640, 320 by 480 or 390 by 480. The slider should be at least 100 pixels
     long. It's 95, 87 and 95. With a phone's scrollbar it's long enough.
   - Input: at 1024 by 702, open `/?first=1-ball&first=2-melon&first=3-teapot&diary=5-ball-x&made=may`,
     type `4` `2`, and skip to the end. The slider should stay still whatever the verdict says. A
     scrollbar appears, and the slider moves 5 pixels up and 5 to the left.

### For the owner to decide

None of these breaks a rule.

- **Should the maker be able to take back a loss?** A double click on an appointment's × takes out that
  one and the next. "Change this month" on another puzzle replaces a half-entered diary, as you chose.
  Neither can be undone.
- **Should "Add a throw" stay where it is?** It moves when it's pressed, so a second click on the same
  spot raises the new throw. From 3, two clicks give 3 4, and not 3 3 3.
- **Should Enter carry on when the slider has the focus?** It does nothing there, though it works after
  typing a list or dragging a throw.
- **Should an occasion have to be visible?** One that's just a zero-width space is accepted.
- **Should an address have a greatest length?** Eight occasions of 20 family emoji are allowed, and make
  one of 12,000 characters. It's more than some hosts accept, though I didn't try one.
