# Moons Between the Rings

Unseen moons have cleared gaps in a planet's ring. You have a few scans with which to find some of
those gaps, and to work out every moon's orbit from their rhythm.

1. **Scan a smudge** by pressing the ring. Some smudges hide a gap, and some are only thin dust.
2. **Try a moon.** A gap could be in a ratio of 3:1, 5:2, 2:1, 5:3 or 3:2 with its moon. Pick one, or
   drag a trial moon along the chart, and see where else it would leave gaps. That's free.
3. **Check a prediction** with another scan. Solid ring rules the orbit out.
4. **Name the orbit.** Name them all to win. A second wrong orbit loses.

The first sky is Saturn's, with Mimas. The others have one to four moons, and each has its own
address to share. The browser keeps your best stars, and the last 30 games in which you made a move
or placed a trial moon. With the sound on, you can hear each ratio as a rhythm and a musical
interval. "How to play" lists the keys.

    stet run --watch                  # serves the page, and needs Node 22.15 or later
    stet prove --thorough
    stet test --thorough --scripts    # needs Chromium

It's written in Stet. Stet's pages are experimental, and this one has only been tried in Chromium.

## Pressing and dragging

- **Looking and scrolling never change what's kept,** or which game was played last. A trial moon
  that's under the pointer is only placed when it's let go, so a touch that scrolls the page leaves
  every moon as it was.
- **A dot tries exactly its own orbit,** gold or hollow, for a tap within 12 pixels of its middle or
  a click inside it. The press becomes a drag once it has moved 4 pixels along the track.
- **A press on a trial moon only picks it up,** even over a dot. So does one that's just beside the
  moon, unless it's on a dot.
- **A press in the planet's picture scans** only if it begins on the ring, and is let go within 5
  pixels of where it began. Any other drag there does nothing.

## The Grand Tour

Tour N, from 1 to 9999, is at `?tour=N`. Its four stops are solo-N, duet-N, trio-N and quartet-N. A
valid tour number outranks `sky=`, and any other is ignored. Stops work like single skies, except:

- **Scans carry over.** Arriving adds the level's par (4, 6, 9, 11) to what's left. Scans used plus
  scans left always equal the pars of the stops reached, and the page counts those used on the
  whole tour.
- **One miss is forgiven on the whole tour.** A second loses it, and so does giving up. A miss rules
  orbits out only at its own stop.
- **You fly on from a stop that's won,** and never back. Nothing of a stop's smudges, gaps or moons
  shows until every earlier stop is won, and a loss reveals only its own stop's moons.
- **Only a complete tour has stars:** one for finishing, one for no miss, and one for 28 scans or
  fewer in all. Your best ended tour has the most moons, then the most stars, then the fewest scans.
- **A begun tour is one of the 30 kept games,** and is kept or dropped whole. Your best outlasts it.
  "New sky" offers to continue the unfinished tour that was played last, even if it's the open one.
- **A stop and the single sky of that name are separate games.** A tour changes no level's stars.
- **A new tour** is never the open one, a kept one, or one with a stop whose single sky is kept.
- **Two tabs join their moves stop by stop,** and a move only counts at the stop where it was made.
  So a yes to "Give up on this tour?" does nothing if another tab has flown on since it was asked.

## When two tabs' saves cross

A browser can't lock its storage, so one tab's save may land on top of another's.

- **While both tabs stay open, neither one's game is lost,** nor any stars or best tour that it
  earned. A tab puts back what it had saved, and that game then counts as the one played last.
- **In one sky or tour, the order of moves that counts more misses, and then more scans, stands.**
  On a tie, the save that landed last goes first.
- **A tab that's merely left open brings back no game that 30 later ones have pushed out.** If
  another tab begins that sky afresh, it follows the new game.

## What the page tells you

The advice, tiles and dots go only by what you've been shown.

- **The advice ends "Name its orbit when you're ready" exactly when the orbit is certain,** even
  with question marks left. A certain orbit isn't ruled out, and matches a gap. Also, either some
  gap that it matches has had its suspects by all the other ratios ruled out, or just one moon is
  hiding and no rival would clear the same gaps. An uncertain orbit can still be named.
- **The advice says "Only one ratio is left for this gap"** when no trial is in hand, and just one of
  the studied gap's suspects isn't ruled out.
- **A suspect that's ruled out** has a struck-through tile, which tells a screen reader "ruled out",
  and a hollow gray dot, whether or not you've tried it. Press either to see why.
- **The keyboard's aim** is a strip where a scan is on offer. Over scanned ring, or with no scans
  left, it's a thin marker with its hours.
- **After a loss, an unnamed moon takes the letter of a trial within 0.05 hours of it,** the
  earliest if there are several. The other unnamed moons take the remaining letters, shortest lap
  first, and named moons keep theirs. A reload shows the same letters. Losses that earlier releases
  saved open as if they had no trials.
- **In a light or dark contrast theme,** all text in the notebook has a contrast of at least 4.5 to
  1, except on disabled buttons. The picked gap, ratio and moon take the theme's highlight.
- **"New sky" and "Next sky"** never deal the sky that's open, one that has a kept game, or a stop
  of a kept tour.

## What a miss got wrong

Each miss has a line under the moons' cards, in the order that they were made. On a tour, those are
the misses of the stop that's on the screen. The lines are worked out afresh, so nothing is saved.

- **A miss fits a gap** that you've scanned, before it or after, if it's within 0.05 hours of the
  orbit that would clear that gap by one of the five ratios. That orbit is exact, and not rounded as
  a suspect is. The line gives the fitting gap with the shortest lap, and that gap's true moon and
  ratio: "Missed at 18.69 h. It fits the gap at 7.48 h by 5:2, but that is Rondo's 3:1 gap."
- **If it fits none,** the line gives the nearest moon by hours, and a tie goes to the shorter lap:
  "Missed at 27.00 h. The nearest moon is Minuet, at 29.47 h."
- **A line never gives away a moon that's still hiding,** or else a forgiven miss would buy an
  answer. Until the gap's moon is named or the game is over, the line ends "but a hidden moon clears
  that gap by another ratio." Any hidden moon might be the nearest, so until the game is over, a
  miss that fits nothing says only "It fits no gap that you've measured."

## Limits

- **A calculator can single out a moon from one gap,** for 1,839 of the 6,921 gaps that moons can
  leave, since false suspects are rounded to hundredths of an hour. A gap at 9.05 offers 27.14,
  22.62 and 18.10, and only 22.62 gives back the other two.
- **Some skies have a false moon.** In 950 of the 10,000 Quartet skies, gaps from different moons
  match every prediction of an orbit that has no moon, such as 36.10 in quartet-14.
- **Par can take luck.** The solver that sets it sometimes bets. If it always starts on the inner of
  two gaps, it needs one scan over par in eleven skies, and has no clean win in trio-7840.
- **An orbit is "ruled out" only by solid ring, a named moon's gap or a miss.** Further deductions
  are yours.
- **When two tabs' saves of one game cross,** both tabs' moves are kept, but only one tab's trial
  moons. A loss takes its letters from those.
- **A tab can't always tell why its save is gone.** It goes by one rule: its game was pushed out if
  each of the 30 kept games is newer, or has changed since the tab last looked. Otherwise the save
  is put back. So a tab that was frozen can put one back wrongly, if meanwhile a game was played and
  left exactly as it had been, or the storage was cleared and then saved to. A tab that's closed or
  reloaded before it hears of a crossed save puts nothing back.
- **You can peek at a tour's stop** by opening the single sky of that name, which has the same moons.
- **Crossed moves may not all fit,** as when each tab has won the same stop. The order that stands
  can end a tour at an earlier stop, or take a scan from a later one. If that takes a star from a
  game, your best stars and your best tour keep what the other tab had saved.
- **A crossed save of giving up can undo a win.**
- **A tab that's still running an earlier release** knows nothing of tours. If it saves, it forgets
  your best tour, and turns each kept tour into a game of the single sky where that had got to.
- **A finger scans on the chart,** and not in the picture.
- **On a phone, the planet and the advice scroll out of view,** and a large font makes "New sky"
  scroll sideways.
- **Saved text that can't be read is set aside with no message.**
- **A smudge within about 4.5% of the ring's edge always hides a gap.**
- **The backdrop changes shade** in a very short window.
- **A browser that's killed can lose its last minute of saves.**

## The sky is simplified

Orbits are circles, and are named by how long a lap takes. The ring runs from 7 to 16 hours, and
moons from 17 to 38. Only those five ratios clear gaps, and all gaps look alike. The picture isn't
to scale. The four skies of a number have planets of four colors, a quarter of the color wheel
apart, and a tour's stop looks like the single sky of its name.

## What's proved

These hold for the rules in site/src/rules and for the advice, for every input. A gap's *suspects*
are the orbits that its ratios offer. Your *notebook* is your scans, gaps, named moons and misses.

- **Gaps come from exact whole-number ratios.** The dust's laps take exactly as long as the moon's.
- **Every gap has a moon behind it.** The gaps that you've measured are just those that a moon
  clears in the strips that you've scanned, so none is made up and none is overlooked.
- **Each moon leaves at least two gaps that can be told apart from its neighbors' gaps.** In fact,
  each of its gaps is at least 0.2 hours from every other moon's. No other system can be made.
- **Any gap could belong to several ratios.** It has at least two suspects, and its moon is one.
  That the others fit the gap too is only tested, and a calculator can sometimes tell them from the
  real one (see Limits).
- **A scan** covers just the ring within 1.5% of its aim, and costs one. It adds that strip and its
  new gaps to the notebook, and nothing else. A refused scan changes nothing and gives a true
  reason. You never get more scans than the limit, or pay twice for the same strip. While the game
  is on and you have one left, you can scan any new place.
- **Naming an orbit** while the game is on finds a moon exactly when an unnamed one is within 0.05
  hours of it. It counts as a miss exactly when no moon is that close and you haven't missed with
  that orbit before.
- **The end.** You win exactly when all are named. Otherwise you lose exactly when you miss twice,
  counting a tour's earlier stops, or give up. Nothing ever leaves the notebook, and a game that's
  won or lost stays so. Only a win has stars: one for winning, one for no misses, and one for keeping
  to par.
- **Predictions.** An orbit within 0.05 hours of an unnamed moon is never "ruled out". A scan that's
  aimed at an open prediction always settles it, and rules the orbit out if its strip has no gap.
  A miss rules out every orbit that matches one of its gaps by the same ratio.
- **When the advice says "Name its orbit when you're ready", that always finds a moon.** "Name its
  orbit, or check one more" is no such promise, and can lead to a miss. That the advice calls every
  certain orbit ready is only tested.
- **If all but one of an unexplained gap's suspects are ruled out, that one is a moon.** That the
  advice points this out is only tested.
- **Hidden moons stay secret.** A new game tells only how many there are. A scan tells only which
  gaps are in its strip, and a refused scan tells nothing. Naming an orbit tells only of a moon
  within 0.05 hours of it. The unnamed moons are given out, all of them, only once the game is
  over. Two games that have shown you the same things get the same advice.
- **A miss's line is true of the sky's moons, and gives away none that's hiding.** It takes the gap
  or the nearest moon that "What a miss got wrong" describes, and holds a moon back only as it says
  there. Putting that into words, with the name on the moon's card, is only tested.
- **Replaying a game's saved moves gives nothing back and takes nothing away.** On the same moons,
  it restores your notebook and the ending, and on a tour it does so at every stop.
- **Saving a game** leaves the 29 latest others that you've begun as they were, and never lowers
  your best stars. A tour changes no level's stars. A sky that you've only looked at pushes no game
  out, but telling that from a begun one is only tested.
- **Joining two tabs' saves of one game** keeps every move of both, each at its own stop, though a
  move that no longer fits doesn't count.
- **The skies that may be dealt as new** are all those of the level, from 1 up, that aren't open,
  have no kept game and aren't a stop of a kept tour. The new tours are all those that aren't open or
  kept, and have no stop whose single sky is kept. That the buttons draw from those is only tested.
- **On a tour, scans used plus scans left always equal the pars of the stops reached,** and two
  misses in all always lose. You can fly on exactly when one of the first three stops is won. You
  arrive at the next with an empty notebook, your misses, and its par added to your scans. No stop is
  reached until every earlier one is won, and no move gives back a scan or a miss, or goes back a
  stop. That the page shows only the stop that's been reached is only tested.
- **Only a complete tour has stars:** one for finishing, one for no miss at any stop, and one for 28
  scans or fewer.
- **Your best tour** is replaced by one that ends better, and never by a worse one, going by moons,
  then stars, then scans. Counting those for a tour's score is only tested.

It's also proved that the Give up button gives up only after a yes. The compiler checks that no
other control can, and that only rules/deals.stet is dealt the hidden moons.

Writing to the browser's storage and reading it back are only tested. So are two tabs that save at
the same instant, which can break the rules above: they can give back a scan, send a tour back a
stop, or turn a win into a loss (see Limits).

Otherwise the proofs stop at the rules, and say nothing of a call that panics. They don't cover what
the page passes in, such as the aim, the limit or par, or how it shows the answers. Smudges are
hints that come from the dealer, so the proofs of secrecy leave them out. And anyone who runs the
dealer can work out a sky's moons from its number.

## What's only tested

- Each of the 40,000 skies can be dealt, shows every moon through a smudge, and has the moons and
  smudges that it was published with. The tests try them all.
- Each is also solved in par by a program that sees only what you would. That program sometimes bets
  on the likelier of two orbits, so par doesn't promise certainty. When one scan finds two gaps, it
  starts on the inner one, except in twelve skies where the test has it start on the outer.
- A game's whole saved text, with its trial moons and the gap being studied, brings back the same
  game. That's tried after every move of random games, and on text that the first release saved.
  Page tests also replay the game's record after every event.
- What the advice says about the hidden moons is true. That's tried after every move of random
  games, on every suspect of every gap in 400 skies, and "hiding a second gap" in 6,000 skies. Each
  of its sentences is read back from the page.
- The moons' cards agree with the survey, and list every moon under the right letter after a loss.
- Each miss's line is compared with a plain model after every move of random games and tours, and
  each kind of line is read back from the page.
- Every number's four planets are a quarter of the color wheel apart. Their pixels are read for
  numbers 1 and 9999, alone and on the tour, and for Saturn.
- All else that the page shows and does: the figures, the tiles, the canvases (by reading pixels),
  the mouse, touch and keys, links and saving. That includes what a scroll, a tap near a dot and a
  drag in the picture do.
- The notebook's contrast is read from its pixels, in Chromium's own light and dark contrast themes,
  after each move of three games. No real theme has been tried.
- If two tabs move in the same sky before either hears of the other, the saved moves are played
  first and the others follow, as far as the rules allow. On pairs of random tours, that undoes no
  saved scan or miss. If one's save lands on top of the other's, in a sky or a tour, they come to
  agree, with no fewer misses than either had, and no fewer scans than one that had as many misses.
- If saves cross in different skies, both games are kept, with their trial moons, stars and best
  tour, and an idle tab brings back no game that's been pushed out.
- The pitches and timing of the music are tested, but not what comes out of the speaker.

## The code

- site/src/rules has the rules, with no vars or views. Start with resonance.stet, and then
  system.stet, notebook.stet, survey.stet, play.stet and tour.stet. proofs/secrecy.stet there proves
  that the survey keeps its secrets, and proofs/certainty.stet that a certain orbit has a moon.
  lesson.stet works out what a miss got wrong.
- site/src/paint draws the canvases from a `Scene`, which has only what the player may see.
- In site/src, game.stet and skies.stet hold the state, and the rest is views, words and sound.
- test/contrast.mjs drives Chromium itself, since a page test can't turn a contrast theme on.

A link or a saved game names its sky by number, so a change to the dealer, its assistant or the
notebook could move the moons in both. dealer.tests fails if any sky moves.

The page uses Stet's look, icons, dialog, toasts and shortcuts, and extra/data_table for a tour's
log. It leaves out extra/gestures, since nothing pans or zooms; a table for a moon's predictions,
which are a row of at most five buttons; and tooltips, since a finger can't hover and the advice is
always on the page.
