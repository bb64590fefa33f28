// How the page tests read what a tab has saved, and save as another tab would. A tab that's frozen
// misses a save, which is what `is_heard: false` is for.
import json
import test_tabs { BrowserTab, open_blank_tab }
import ./rules/journal { Journal, Record }

const key = "journal"

pub fn saved_text(tab: BrowserTab) -> Text? { tab.stored(:local, key) }

pub fn saved_journal(tab: BrowserTab) -> Journal { json.decode<Journal>(saved_text(tab) else "") }

pub fn store_text(tab: BrowserTab, text: Str?, is_heard: Bool = true) {
  tab.store(:local, key, text, is_heard: is_heard)
}

pub fn store_journal(tab: BrowserTab, journal: Journal, is_heard: Bool = true) {
  store_text(tab, json.encode(journal), is_heard: is_heard)
}

pub fn store_games(tab: BrowserTab, games: [Record], is_heard: Bool = true) {
  store_journal(tab, Journal { games }, is_heard: is_heard)
}

pub fn clear_storage(tab: BrowserTab) { store_text(tab, none) }

// The tabs are in two browsers, so that a test can say when each gets the other's save.
pub fn pass_save(from: BrowserTab, to: BrowserTab, is_heard: Bool = true) {
  store_text(to, saved_text(from), is_heard: is_heard)
}

// Opens the page in a browser that has these games, at the one that was played last.
pub fn open_with_games(games: [Record]) -> BrowserTab {
  open_with_text(json.encode(Journal { games }))
}

pub fn open_with_text(text: Str) -> BrowserTab {
  tab = open_blank_tab()
  store_text(tab, text)
  tab.visit("/")
  tab.set_frame_rate(4)
  tab
}
