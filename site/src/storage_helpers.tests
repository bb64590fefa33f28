// How the page tests read what a tab has saved, and save as another tab would. A tab that's frozen
// misses a save, which is what `is_heard: false` is for.
import json
import test_tabs { BrowserTab, open_blank_tab }
import ./rules/dealer { SkyId }
import ./rules/helpers { begun, begun_skies }
import ./rules/journal { Journal }
import ./rules/record { Record, Step }

const key = "journal"

pub fn saved_text(tab: BrowserTab) -> Text? { tab.stored(:local, key) }

pub fn saved_journal(tab: BrowserTab) -> Journal { json.decode<Journal>(saved_text(tab) else "") }

pub fn saved_steps(tab: BrowserTab) -> List<Step> {
  saved_journal(tab).games.flat_map(game => game.steps)
}

pub fn store_text(tab: BrowserTab, text: Str?, is_heard: Bool = true) {
  tab.store(:local, key, text, is_heard: is_heard)
}

pub fn store_journal(tab: BrowserTab, journal: Journal, is_heard: Bool = true) {
  store_text(tab, json.encode(journal), is_heard: is_heard)
}

pub fn store_games(tab: BrowserTab, games: [Record], is_heard: Bool = true) {
  store_journal(tab, Journal { games }, is_heard: is_heard)
}

pub fn clear_storage(tab: BrowserTab) { store_text(tab, none) }

// The tabs are in two browsers, so that a test can say when each gets the other's save.
pub fn pass_save(from: BrowserTab, to: BrowserTab, is_heard: Bool = true) {
  store_text(to, saved_text(from), is_heard: is_heard)
}

// Opens the page in a browser that has these games, at the one that was played last.
pub fn open_with_games(games: [Record]) -> BrowserTab {
  open_with_text(json.encode(Journal { games }))
}

pub fn open_with_text(text: Str) -> BrowserTab {
  tab = open_blank_tab()
  store_text(tab, text)
  tab.visit("/")
  tab.set_frame_rate(4)
  tab
}

// The first release saved this, so people's browsers hold text like it. Saturn was given up, and
// duet-1 has a miss, one named moon and a trial.
pub const first_journal = `{"games":[{"sky":{"level":"solo","number":0},"steps":["gave_up"],`
  + `"trials":[null],"held":0},{"sky":{"level":"duet","number":1},"steps":[{"scanned":44820},`
  + `{"named":[0,1869]},{"scanned":58920},{"named":[1,2947]}],"trials":[2243,null],"held":0,`
  + `"gap":44860}],"best_stars":[["solo",0],["duet",2]]}`

// Tour 1 as another tab might have saved it, with the steps taken at each stop.
pub fn tour_record(stops: [List<Step>]) -> Record {
  Record.of_tour(1, stops[..stops.size - 1], stops[stops.size - 1])
}

// Duet 1 has two trial moons, with B in hand. The tour's record has no list of trials, so playing
// it again doesn't give quite the record that was saved.
pub fn games_to_look_at() -> Text {
  duet = Record {
    sky: SkyId { level: :duet, number: 1 },
    steps: [:scanned(44_820)],
    trials: [2000, 3000],
    held: 1,
    gap: 44_860,
  }

  json.encode(Journal { games: [duet, begun(:tour(1))] + begun_skies(:solo, 1, 28) })
}
