// Saved text that this release didn't write.
import test_tabs
import ./helpers { press_ring, text_of }
import ./storage_helpers { first_journal, open_with_text }

with test_tabs

test "games that the first release saved still open" {
  tab = open_with_text(first_journal)
  expect text_of(tab, ".moon > .ghost") == "A 22.43 h 1 of 5 gaps seen | B Minuet 29.47 h"
  expect text_of(tab, "#question") == "Which rhythm cleared 7.48 h? Try moon A at:"
  expect text_of(tab, "#scans-left, #misses") == "7 scans left | The next miss loses"
  tab.visit("/?sky=solo-0")
  expect text_of(tab, "#outcome") == "Survey lost"
  tab.click("New sky")
  expect text_of(tab, ".best") == "☆☆☆ | ★★☆ | ☆☆☆ | ☆☆☆"
}

test "a miss that the first release saved has its line" {
  tab = open_with_text(first_journal)
  tab.click("Name this orbit")
  expect text_of(tab, "#lessons p")
    == "Missed at 18.69 h. It fits the gap at 7.48 h by 5:2, but that is Rondo's 3:1 gap."
}

test "a loss that was saved without its trials lists the unnamed moons by their laps" {
  loss = `{"games":[{"sky":{"level":"quartet","number":42},"steps":[{"named":[1,3157]},"gave_up"],`
    + `"trials":[null,null,null,null],"held":0}],"best_stars":[["quartet",0]]}`
  tab = open_with_text(loss)
  expect text_of(tab, ".moon small") == "was at 19.53 h | 31.57 h | was at 22.81 h | was at 36.75 h"
}

test "saved text that can't be read doesn't stop a new game from being kept" {
  tab = open_with_text(first_journal.replace("44820", "7"))
  press_ring(tab, 11.3)
  tab.reload()
  expect text_of(tab, "#planet, #gaps button") == "Saturn · 1 moon | 11.31"
}
