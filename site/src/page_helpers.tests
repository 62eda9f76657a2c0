// The steps that the page's tests share.
import json
import test_tabs { BrowserTab, css, open_tab }
import ./glossary { Glossary }

pub const paste_field = "Tickets, as the counter typed them"

pub fn open_with(taught: Glossary) -> BrowserTab {
  tab = open_tab("/")
  tab.store(:local, "words", json.encode(taught))
  tab
}

pub fn replace_bench(tab: BrowserTab, batch: Str) {
  tab.click("Paste tickets")
  tab.type(paste_field, batch)
  tab.click("Replace the bench")
}

// Each row's sheet, heels, half soles, full soles and tickets. The dialog is closed again.
pub fn cutting_list(tab: BrowserTab) -> List<Text> {
  tab.click("Cutting list")
  cells = tab.texts(css("td")).filter(cell => not cell.is_empty())
  tab.click("Close")
  cells
}

// The Words tab has to be open.
pub fn add_phrase(tab: BrowserTab, phrase: Str, meaning: Str) {
  tab.type("Phrase", phrase)
  tab.type("Meaning", meaning)
  tab.click("Add phrase")
}

// The Shelf tab has to be open.
pub fn add_sheet(tab: BrowserTab, material: Str, thickness: Str) {
  tab.type("{material} sheets", thickness)
  tab.press("enter")
}
