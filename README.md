# Moons Between the Rings

This is a puzzle for astronomy fans, and it's played on a web page. Unseen moons have cleared gaps
in a planet's ring. A moon clears a gap wherever the ring's dust keeps a simple rhythm with it, such
as two laps to its one. You have a few scans with which to find some of those gaps, and from them
you work out every moon's orbit.

To play, run this with Node 22.15 or later, and open http://127.0.0.1:8080.

    stet run

It's written in Stet, whose pages are experimental, and it has only been tried in Chromium.

## One game

A first visit opens on Saturn, which has one moon to find and gives you seven scans. Everything is
measured in the hours that a lap takes. The buttons are in the notebook, beside the planet.

1. **Scan a smudge.** Some smudges hide a gap, and some are only thin dust. Press **11.30**, and the
   page says "A gap! Dust there would lap in 11.31 h."
2. **Try a moon.** That dust might make three laps to its moon's one, or five to its two, and so on.
   So the page offers four *suspects*, at 33.93, 28.28, 22.62 and 18.85 hours. Press **5:2** to put
   a trial moon at 28.28, which is free. It predicts more gaps, at 9.43 and 14.14.
3. **Check a prediction.** Press **14.14** to scan there. The ring is solid, so the moon's card says
   "Ruled out".
4. **Try another.** Press **2:1**, and then **7.54**. There's a gap, but the advice warns you: "That
   fits, but a moon at 18.85 h would clear the same gaps." Press **9.05**, which finds a third gap.
   Now it says "Name its orbit when you're ready."
5. **Name the orbit.** Press **Name this orbit**, and the page says "There it is: Mimas, with a lap
   of 22.62 h!" You've won in four scans with no wrong orbit, which earns all three stars.

"New sky" deals skies of one to four moons, each with an address to share, and a Grand Tour of four
skies in a row. You can also scan by pressing the ring, and drag a trial moon along the chart. With
the sound on, you hear each ratio as a rhythm and a musical interval. "How to play" lists the keys.

## What's proved, and what's only tested

The main rules are proved for every input. Every gap has a moon behind it, a hidden moon's orbit is
never ruled out, and an orbit that the advice calls ready is always right. Scans, misses and stars
are counted rightly, and replaying the saved moves gives back the same notebook. A scan or a guess
gives away no more than it asked. Each rule below says if it's proved.

The proofs stop at the rules and the advice, and say nothing of a call that panics. They don't cover
what the page passes in, such as the aim, the scan limit or par, or how it shows the answers.

The rest is only tested, including the browser's storage and saves that cross. The tests deal and
solve all 40,000 skies, and check random games against plain models. They also play the page by
mouse, touch and keys, including the game above, and read back its words, pixels and saved text,
with several tabs open. Touch and contrast themes are only emulated, and the music's notes are
checked but not what comes out of the speaker.

    stet prove --thorough
    stet test --thorough --scripts    # needs Chromium

## The rules

What follows **Proved:** is proved, as far as the end of its item or the words **Tested:**. All else
is only tested. Your *notebook* is your scans, gaps, named moons and misses.

### The sky

Orbits are circles. The ring runs from 7 to 16 hours, and moons from 17 to 38. Only the ratios 3:1,
5:2, 2:1, 5:3 and 3:2 clear gaps, and all gaps look alike. The picture isn't to scale.

- **Proved:** Gaps come from exact whole-number ratios. Each moon leaves at least two, and each is
  at least 0.2 hours from every other moon's.
- **Proved:** A gap has at least two suspects, and its moon is one. **Tested:** The other suspects
  fit the gap too.
- Each sky has the moons and smudges that it was published with, and shows every moon through a
  smudge. A program that sees only what you would can solve it in par.
- The four skies of a number have planets of four colors, a quarter of the color wheel apart. A
  tour's stop looks like the single sky of its name.

### Scans, names and stars

- **Proved:** A scan covers just the ring within 1.5% of its aim, and costs one. It adds that strip
  to the notebook, with every gap that a moon clears there, and nothing else. While the game is on
  and you have a scan left, you can scan any new place. You never get more scans than the limit, or
  pay twice for the same strip. A refused scan changes nothing, and gives a true reason.
- **Proved:** Naming an orbit while the game is on finds a moon exactly when an unnamed one is
  within 0.05 hours of it. It's a miss exactly when no moon is that close and you haven't missed
  with that orbit before.
- **Proved:** You win exactly when all the moons are named. Otherwise you lose exactly when you miss
  twice or give up, and the only way to give up is the button that waits for a yes. Nothing ever
  leaves the notebook, and a game that's won or lost stays so.
- **Proved:** Only a win has stars: one for winning, one for no misses, and one for keeping to par.
- **Proved:** A new game tells only how many moons there are, if you leave out the smudges. A scan
  tells only which gaps are in its strip, and a refused one tells nothing. Naming an orbit tells
  only of a moon within 0.05 hours of it. The unnamed moons are all given out once the game is over,
  and never before.
- After a loss, an unnamed moon takes the letter of the earliest trial within 0.05 hours of it. The
  other unnamed moons take the free letters, shortest lap first. Losses that earlier releases saved
  open as if they had no trials.

### Predictions and advice

The advice, tiles and dots go only by what you've been shown.

- An orbit is "ruled out" only by solid ring, a named moon's gap or a miss, and any other can be
  named. A suspect that's ruled out has a hollow gray dot and a struck-through tile, which tells a
  screen reader "ruled out", whether or not you've tried it. Press either to see why.
- **Proved:** An orbit within 0.05 hours of an unnamed moon is never ruled out. A scan that's aimed
  at an open prediction settles it, and rules the orbit out if its strip has no gap. A miss rules
  out every orbit that matches one of its gaps by the same ratio.
- An orbit is *certain* if it matches a gap, isn't ruled out, and meets one of two conditions.
  Either a gap that it matches has had its other suspects ruled out, or just one moon is hiding and
  no rival would clear the same gaps. The advice ends "Name its orbit when you're ready" exactly
  when the orbit is certain, even with question marks left. **Proved:** When it says so, naming that
  orbit always finds a moon.
- **Proved:** If all but one of an unexplained gap's suspects are ruled out, that one is a moon.
  **Tested:** If it's the gap being studied, and no trial is in hand, the advice says "Only one
  ratio is left for this gap".
- **Proved:** Two games that have shown you the same things get the same advice. **Tested:** What
  the advice says of the hidden moons is true.

### What a miss got wrong

Each miss in the sky on the screen has a line under the moons' cards, in the order that they were
made. The lines are worked out afresh, and aren't saved. Their wording, with the name on the moon's
card, is only tested.

- **Proved:** A miss *fits* a gap that you've scanned, before it or after, if it's within 0.05 hours
  of an orbit that would clear that gap. That orbit is exact, and not rounded as a suspect is. The
  line gives the fitting gap with the shortest lap, and that gap's true moon and ratio: "Missed at
  18.69 h. It fits the gap at 7.48 h by 5:2, but that is Rondo's 3:1 gap."
- **Proved:** If it fits none, the line gives the nearest moon by hours, and a tie goes to the
  shorter lap: "Missed at 27.00 h. The nearest moon is Minuet, at 29.47 h."
- **Proved:** A line never gives away a moon that's still hiding. Until the gap's moon is named or
  the game is over, it ends "but a hidden moon clears that gap by another ratio." Until the game is
  over, a miss that fits nothing says only "It fits no gap that you've measured."

### The Grand Tour

Tour N, from 1 to 9999, is at `?tour=N`. A valid tour number outranks `sky=`, and any other is
ignored. Its stops are solo-N, duet-N, trio-N and quartet-N, which are separate games from the
single skies of those names.

- **Proved:** You can fly on exactly when one of the first three stops is won, and no move gives
  back a scan or a miss, or goes back a stop. **Tested:** Nothing of a stop's smudges, gaps or moons
  shows until you reach it, and a loss reveals only its own stop's moons.
- **Proved:** You arrive with an empty notebook, and the level's par (4, 6, 9, 11) is added to the
  scans that you have left. So scans used plus scans left always equal the pars of the stops
  reached. **Tested:** The page counts those used on the whole tour.
- **Proved:** Your misses go with you, so a second on the whole tour loses it. **Tested:** So does
  giving up. A miss rules orbits out only at its own stop.
- **Proved:** Only a complete tour has stars: one for finishing, one for no miss at any stop, and
  one for 28 scans or fewer in all.

### What's kept

The browser keeps your best stars at each level, your best ended tour, and the last 30 games that
you've *begun*, by making a move or placing a trial moon. A tour is one game, and is kept or dropped
whole. Looking and scrolling never change what's kept, or which game was played last.

- **Proved:** Saving a game leaves the 29 latest others that you've begun as they were, and never
  lowers your best stars. A tour changes no level's stars.
- **Proved:** Your best tour outlasts its game. It's replaced by one that ends better, and never by
  a worse one, going by the most moons, then the most stars, then the fewest scans. **Tested:**
  Those three are counted rightly.
- **Proved:** Replaying a game's saved moves on the same moons restores your notebook and the
  ending, at every stop of a tour. **Tested:** The saved text brings back the whole game, with its
  trial moons, their letters and the gap being studied. Text from the first release still opens.
- **Proved:** The skies that may be dealt as new are all those of the level, from 1 up, that aren't
  open, kept or a stop of a kept tour. The new tours are all those that aren't open or kept, and
  have no stop whose single sky is kept. **Tested:** "New sky", "Next sky" and "New tour" draw from
  those.
- "New sky" offers to continue the unfinished tour that was played last, even if it's the open one.

### Two tabs

Tabs follow each other's saves. But a browser can't lock its storage, so one tab's save may land on
top of another's. Such *crossed* saves are the exception to the rules above.

- **Proved:** Joining two saves of one game keeps every move of both, each at the stop where it was
  made, though a move that no longer fits doesn't count. **Tested:** So a yes to "Give up on this
  tour?" does nothing if another tab has flown on since it was asked.
- If a tab moves before it hears of another's save, the saved moves go first. If two saves of one
  game cross, the order that counts more misses, and then more scans, stands. On a tie, the save
  that landed last goes first. The tabs come to agree, and keep only one tab's trial moons, from
  which a loss takes its letters.
- Crossed moves may not all fit, as when each tab has won the same stop. The order that stands can
  end a tour at an earlier stop, give back a later stop's scan, or take a star from a game. A
  crossed save of giving up can even undo a win.
- While both tabs stay open, neither one's game is lost, nor any best stars or best tour that it had
  saved. A tab puts back a game that it saved, which then counts as the one played last. A tab
  that's closed or reloaded before it hears of the crossed save puts nothing back.
- A tab doesn't put back a game that's been pushed out, and if another tab begins that sky afresh,
  it follows the new game. It takes a game as pushed out if each of the 30 kept games is newer, or
  has changed since it last looked. So a frozen tab can put one back wrongly, if meanwhile a game
  was played and left exactly as it had been, or the storage was cleared and then saved to.

### Pressing, dragging and seeing

- A trial moon that's under the pointer is only placed when it's let go.
- A press inside a trial moon's hoop only picks it up, even over a dot. Otherwise a dot, gold or
  hollow, tries exactly its own orbit, for a tap within 12 pixels of its middle or a click inside
  it. Failing that, a press just beside a moon picks it up. A press becomes a drag once it has moved
  4 pixels along the track.
- A press in the planet's picture scans only if it begins on the ring, and is let go within 5 pixels
  of where it began. A finger has to scan on the chart instead.
- The keyboard's aim is a strip where a scan is on offer. Over scanned ring, or with no scans left,
  it's a thin marker with its hours.
- In a light or dark contrast theme, all text in the notebook has a contrast of at least 4.5 to 1,
  except on disabled buttons. The picked gap, ratio and moon take the theme's highlight.

## Limits

- **You can cheat.** Anyone who runs the dealer can work out a sky's moons from its number, and the
  single sky of a stop's name lets you peek at that stop.
- **A calculator can single out a moon from one gap,** for 1,839 of the 6,921 gaps that moons can
  leave, since false suspects are rounded to hundredths of an hour. A gap at 9.05 offers 27.14,
  22.62 and 18.10, and only 22.62 gives back the other two.
- **A smudge within about 4.5% of the ring's edge always hides a gap.**
- **Some skies have a false moon.** In 950 of the 10,000 Quartet skies, gaps from different moons
  match every prediction of an orbit that has no moon, such as 36.10 in quartet-14. So the advice
  "Name its orbit, or check one more" is no promise, and can lead to a miss.
- **Par can take luck.** The solver that sets it sometimes bets on the likelier of two orbits. When
  one scan finds two gaps, the tests have it start on the inner, except in twelve skies. If it
  always did, it would need one scan over par in eleven, and have no clean win in trio-7840. It
  would also need over 28 scans in 387 of the first 1,000 tours.
- **A release from before tours doesn't know them.** If a tab of it is still open once a tour has
  been saved, that tab says "Your changes couldn't be saved on this device", and the tours stay. But
  if that release is served again and loaded, it does save. It then forgets your best tour, and
  turns each kept tour into a game of the single sky where that had got to.
- **Saved text that can't be read is set aside with no message,** under the key `journal.unread`.
- **A browser that's killed can lose its last minute of saves.**
- **On a phone, the planet and the advice scroll out of view,** and a large font makes "New sky"
  scroll sideways.
- **The backdrop changes shade** in a very short window.

## The code

`stet run --watch` reloads the page as you edit it.

- site/src/rules has the rules, with no vars or views. Start with resonance.stet, and then
  system.stet, notebook.stet, survey.stet, play.stet and tour.stet. What's saved is in record.stet
  and journal.stet, and crossing.stet joins two tabs' saves. The compiler checks that only
  deals.stet is dealt the hidden moons.
- site/src/paint draws the canvases from a `Scene`, which has only what the player may see.
- In site/src, game.stet holds the open game, saving.stet keeps it, and skies.stet follows the
  address. The rest is views, input, words and sound.
- Each .tests file is named for its module or its subject. The page tests share helpers.tests and
  storage_helpers.tests. test/contrast.mjs drives Chromium itself, since a page test can't turn a
  contrast theme on.

A link or a saved game names its sky by number, so a change to the dealer, its assistant or the
notebook could move the moons in both. dealer.tests fails if any sky moves.

The page uses Stet's look, icons, dialog, toasts and shortcuts, and extra/data_table for a tour's
log. It leaves out extra/gestures, since nothing pans or zooms; a table for a moon's predictions,
which are a row of at most five buttons; and tooltips, since a finger can't hover and the advice is
always on the page.
