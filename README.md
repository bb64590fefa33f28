# Moons Between the Rings

Unseen moons have cleared gaps in a planet's ring. You have a few scans with which to find some of
those gaps, and to work out every moon's orbit from their rhythm.

1. **Scan a smudge** by pressing the ring. Some smudges hide a gap, and some are only thin dust.
2. **Try a moon.** A gap could be in a ratio of 3:1, 5:2, 2:1, 5:3 or 3:2 with its moon. Pick one, or
   drag a trial moon along the chart, and see where else it would leave gaps. That's free.
3. **Check a prediction** with another scan. Solid ring rules the orbit out.
4. **Name the orbit.** Name them all to win. A second wrong orbit loses.

The first sky is Saturn's, with Mimas. The others have one to four moons, and each has its own
address to share. The browser keeps your last 30 games and your best stars. With the sound on, you
can hear each ratio as a rhythm and a musical interval. "How to play" lists the keys.

    stet run --watch                  # serves the page, and needs Node 22.15 or later
    stet prove --thorough
    stet test --thorough --scripts    # needs Chromium

It's written in Stet. Stet's pages are experimental, and this one has only been tried in Chromium.

## The sky is simplified

Orbits are circles, and are named by how long a lap takes. The ring runs from 7 to 16 hours, and
moons from 17 to 38. Only those five ratios clear gaps, and all gaps look alike. The picture isn't
to scale.

## What's proved

These hold for the rules in site/src/rules, for every input.

- **Gaps come from exact whole-number ratios.** The dust's laps take exactly as long as the moon's.
- **Every gap has a moon behind it.** The gaps that you've measured are just those that a moon
  clears in the strips that you've scanned, so none is made up and none is overlooked.
- **Each moon leaves at least two gaps that can be told apart from its neighbors' gaps.** In fact,
  each of its gaps is at least 0.2 hours from every other moon's. No other system can be made.
- **Any gap could belong to several ratios.** It has at least two suspects, and its moon is one.
- You never get more scans than the limit. A scan costs one, a refused scan changes nothing, and
  while the game is on and you have one left, you can scan any new place.
- While the game is on, naming an orbit finds a moon exactly when an unnamed one is within 0.05
  hours of it. You win exactly when all are named, and a game that isn't won has no stars.
- An orbit that's that close to an unnamed moon is never "ruled out".
- The survey doesn't give out its unnamed moons until the game is over.

## What's only tested

- Each of the 40,000 skies can be dealt, shows every moon through a smudge, and is solved in par by
  a program that sees only what you would. The tests try them all. That program sometimes bets on
  the likelier of two orbits, so par doesn't promise certainty.
- Wrong orbits do get ruled out, the second miss loses, and the right stars are given.
- All that the page shows and does: the figures and advice, the canvases (by reading pixels), the
  mouse, touch and keys, links, saving, and several tabs at once.
- The pitches and timing of the music are tested, but not what comes out of the speaker.

## The code

- site/src/rules has the rules, with no vars or views. Start with resonance.stet, and then
  system.stet, notebook.stet and survey.stet.
- site/src/paint draws the canvases from a `Scene`, which has only what the player may see.
- In site/src, game.stet and skies.stet hold the state, and the rest is views, words and sound.

A link or a saved game names its sky by number, so a change to the dealer or its assistant changes
the moons in both.

The page uses Stet's look, icons, dialog, toasts and shortcuts. It leaves out extra/gestures, since
nothing pans or zooms; extra/data_table, since a moon's predictions are a row of at most five
buttons; and tooltips, since a finger can't hover and the advice is always on the page.
