# Reviews

Bugs 1 to 5 below have since been fixed. The owner has left bug 6, and the subject of each question,
as they are.

## 2027-01-08, of commit 82c660f

I played the built site in Chromium, with mouse, touch and keys.

- 83 random games and tours, of some 4,200 moves and 183 reloads, agreed with a separate model on
  scans, gaps, endings, stars and each miss's line. A right orbit was never ruled out, and a "ready"
  one was always right.
- I found nothing wrong with double presses on dialogs, a held Enter, Back while asked about giving
  up, odd addresses, full storage (it warns), two tabs taking turns on a tour, 30 ended tours, or
  windows from 320 to 3,000 pixels wide.
- I didn't try a real phone, another browser, a screen reader or the sound.

### Bugs, worst first

**1. Scrolling on a phone erases a saved game.**

- Input: use a touch screen of 390 by 800. On `?tour=1`, scan 9.29, name its 2:1 orbit, fly on and
  scan 7.47. Scan one smudge in each of solo-2 to solo-30, which makes 30 kept games. Open
  `?sky=trio-77`, where "New sky" still offers "Continue tour 1". Scroll the page by swiping up from
  the moons' track on the chart. Open `?tour=1`.
- Right: stop 2 of 4, with its gap at 7.48. trio-77 has no move and no trial moon, and README.md
  says that a sky that you've only looked at pushes no game out.
- Seen: the page scrolls, and trio-77 still says "Not placed yet" for every moon. But only 29 games
  are kept, and tour 1 is back at stop 1 with 4 scans. There's no warning, and no way to get it back.
- With fewer games, the same swipe changes which was played last. Scan in tour 1 and then in tour 2,
  open tour 1 and swipe: "Continue tour 2" becomes "Continue tour 1".

**2. On a phone, a tap on a gold dot can try another orbit, and call it ruled out.**

- Input: use a touch screen of 360 by 740. On Saturn, scan the smudge at 11.30. Tap the gold 2:1
  dot, 3 pixels to the right of its middle. That's inside the dot, which is 8 pixels wide.
- Right: moon A goes to 22.62 h, which is Mimas. The advice has just said "Pick a ratio, or a gold
  dot, to try one."
- Seen: "A 22.80 h Ruled out", and "On this orbit, moon A would clear a gap at 11.40 h, but the ring
  is solid. Try another orbit." So the player is told that the right dot is wrong. A second tap, on
  the dot's very middle, leaves the moon at 22.80. Two pixels off works, but few fingers can do that.
- A hollow dot does the same at a width of 390, though README.md says to press it to see why it's
  ruled out. Rule out 5:2 by scanning 14.14, try 3:1, and tap 3 pixels right of the dot at 28.28. The
  page explains 28.48 h instead.

**3. When two tabs save different games at once, a game's first move is lost.** This is rare, since
I needed timers to press both buttons in the same millisecond.

- Input: in a fresh browser, open `?sky=duet-1` in one tab and `?sky=trio-3` in another. Scan the
  first smudge in both at once, wait a second, and reload both.
- Right: both say "1 used". README.md says "When two tabs' saves cross, both tabs' moves are kept".
- Seen: both say "1 used" before the reload, and one says "0 used" after it, with no warning. That
  happened in 12 tries of 12.

### For the owner to decide

- **Should the advice say "Name its orbit" of an orbit that isn't certain?** On quartet-23, scan
  14.72, try 3:2, and scan 8.82. It says "2 gaps keep time with moon A. Name its orbit, or check one
  more in case that's a coincidence." Naming it is a miss. The proof covers only "when you're ready".
- **Is 28 scans the right mark for a tour's third star?** The solver that sets par needs more in 387
  of the first 1,000 tours, such as tour 3, if it starts on the inner of two gaps. In trio-7840 it
  then has no clean win at all, as README.md says.
- **Should a tour's stop be open to peeking?** Giving up solo-1 shows "Largo was at 18.49 h", and
  tour 1 goes on with no penalty. So anyone can get a three-star tour, and share it as a challenge.
- **Should a crossed save be able to undo a win?** Win Saturn, and let another tab's save of giving
  up land on top. "Survey complete" turns into "Survey lost", and the stars go.
- **Should one gap be able to give its moon away?** Saturn's gap at 9.05 offers 27.14, 22.62 and
  18.10, and only 22.62 gives back the other two, as README.md says.

README.md also warns that a tab of an earlier release can forget tours. I couldn't make it do so: a
build from before tours said "Your changes couldn't be saved on this device", and the tours stayed.

## 2027-01-08, second review, of commit c5688e8

I played the built site in Chromium, and looked where the review above didn't. The code hasn't
changed since, so its three bugs stand. I found no other lost game, wrong answer or panic.

- **Saving:** nothing was wrong with a frozen tab, Back to a cached page after another tab flew on,
  a second window that follows fast drags, Back between two ended tours, or blocked storage.
- **Input:** nor with playing by Tab and Enter alone, Ctrl+S, keys behind each dialog, a drag that
  ends off the chart, or a double tap on "Next sky" that lands on a smudge's button.
- **Sound and speech:** the notes sent to Web Audio on Saturn had the right pitches and beats. In the
  accessibility tree of a game in progress, every button has a name, and the miss's line is there.
- **Settings and load:** German, Arabic, Hindi and Turkish locales show the same figures. The heap
  was about 6 MB after two idle minutes and 80 new skies. With 30 ended tours and a processor slowed
  six times, "New sky" opens in 0.6 s.
- Touch, high contrast and font sizes were Chromium's emulation. I didn't try a real phone, another
  browser, a real screen reader or a speaker.

### Bugs, worst first

All three are small.

**4. Dragging a trial moon in the planet's picture spends a scan.**

- Input: use a mouse in a window of 1280 by 800. On `?tour=1`, scan 9.29 and try 2:1. In the picture,
  press the dashed moon A, drag it toward the planet, and let go over the ring. With reduced motion,
  which holds the moon still, that's from (216, 368) to (246, 338).
- Right: still 3 scans left. The press was on a moon, and not on the ring. "How to play" says "Trial
  moons are free", and the advice can say "Drag it until one does", without saying where. On the
  chart, dragging the same moon onto the ring scans nothing.
- Seen: the moon stays at 18.49 h, and the page says "No gap near 13.27 h, only dust." and "2 scans
  left", also after a reload. A drag from empty sky onto the ring, as if to turn it, costs one too.

**5. In a light high-contrast theme, the orbit that you're about to name can't be read on its card.**

- Input: turn on `forced-colors: active` with a light scheme, as a light contrast theme of Windows
  does. On Saturn, scan 11.30 and try 2:1.
- Right: moon A's card shows "22.62 h" as plainly as the rest of the notebook, which is black on white.
- Seen: it's cream, rgb(241, 234, 217), on white, a contrast of 1.2 to 1. "1 of 5 gaps seen" and
  "Ruled out" are pale too. The cards that aren't in hand are fine, and so is a dark theme.

**6. With a large font on a phone, "New sky" cuts off Duet and Quartet.**

- Input: use a window of 360 by 740, set the browser's font size to 20 pixels, and press "New sky".
- Right: the choices fit the dialog's width, as they do at 16 pixels.
- Seen: the dialog is 312 pixels wide and its contents 360, so it has to be scrolled sideways to read
  "Quartet", the two levels' scans and the tour's line. At 24 pixels, the name "Duet" is wholly out of
  view. At a width of 320, the usual font overflows by 9 pixels.

### For the owner to decide

- **Should a phone show the new planet after "Fly on"?** The ticket asked for four colors because
  flying on seemed to go nowhere. At 360 by 740, win tour 1's first stop and fly on: the page stays
  scrolled down, and the whole picture is above the screen. At 390 by 844, only its last 26 pixels show.
- **Should the advice stay in view on a phone?** At those two sizes, scrolling down to "Name this
  orbit" takes the advice off the screen. So the player names an orbit without seeing whether it's
  "ready" or "a bet". README.md leaves out tooltips partly because "the advice is always on the page".
- **Should a finger on the planet's ring get an answer?** On a tablet of 1024 by 768, tapping the big
  ring does nothing and says nothing, while a click there scans. That's deliberate, but README.md says
  only "Scan a smudge by pressing the ring".
- **Should the page say when it can't read its saved games?** I cut five characters off the saved
  text by hand. The page started afresh with no message, and all 30 games were gone from it. The old
  text is kept under `journal.unread`, but nothing offers it. I found no way for play to cause this.
