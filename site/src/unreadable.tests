import json
import test_tabs { BrowserTab, css, open_tab }
import ./driver { enter, open_small_club, open_stored, read, store_text }
import ./rules/helpers { small_club }

with test_tabs

fn open_with(stored: Str) -> BrowserTab { open_stored(stored, address: "/?step=setup") }

// Saves each file that the page offers, and returns what's in them.
fn offered(tab: BrowserTab) -> List<Text> {
  earlier = tab.downloads().size
  for n in 1..=tab.count(css(".unreadable")) {
    tab.click(css(".unreadable:nth-child({n}) button", text: "Save it as a file"))
  }

  tab.downloads()[earlier..].map(it => it.body.utf8_lossy()).sorted()
}

fn discard_first(tab: BrowserTab, answer: Str) {
  tab.click(css(".unreadable:first-child button", text: "Discard it"))
  tab.click(answer)
}

type Event = change | undo | start_over | other_tab | full_storage | cancel

fn go_through(tab: BrowserTab, event: Event) {
  match event {
    :change => enter(tab, "Club name", "Elm Street")
    :undo => {
      enter(tab, "Club name", "Elm Street")
      tab.click("Undo")
    }
    :start_over => {
      tab.click("Start over")
      tab.click("With an empty club")
    }
    :other_tab => enter(open_tab("/?step=setup"), "Club name", "Elm Street")
    :full_storage => {
      tab.set_storage_full(true)
      enter(tab, "Club name", "Elm Street")
    }
    :cancel => discard_first(tab, "Cancel")
  }
}

test "whatever happens short of discarding it, unreadable text is offered just as it was stored" {
  set_time_limit(120s)
  ids_repeat = json.encode(small_club()).replace(`"id":2`, `"id":1`)
  stored = each<Text>("", " \{\"name\": \"Café 🫒\",\r\n", ids_repeat)
  tab = open_with(stored)
  go_through(tab, Event.all[each(0..Event.all.size)])
  expect offered(tab) == [stored]
  tab.reload()
  expect offered(tab) == [stored]
}

test "each text that couldn't be read is offered, and discarding one leaves the others" {
  set_time_limit(120s)
  texts: List<Text> = ["first", "second", "third", "zero changes since"]
  tab = open_with(texts[0])
  for text in texts[1..] {
    enter(tab, "Club name", "Before {text}")
    store_text(tab, text)
  }

  expect offered(tab) == texts
  for left in reverse 0..texts.size {
    discard_first(tab, "Discard")
    tab.reload()
    expect offered(tab).size == left
  }
}

test "discarding is heard in every tab, and a later change doesn't bring the text back" {
  first = open_with("broken")
  second = open_tab("/?step=setup")
  if each(true, false) { enter(first, "Club name", "Elm Street") }
  discard_first(first, "Discard")
  expect offered(first).is_empty() and offered(second).is_empty()
  enter(second, "Club name", "Oak Street")
  first.reload()
  expect offered(first).is_empty() and read(first, "h1") == ["Oak Street"]
}

test "a club that another tab saves while the question is open isn't discarded" {
  first = open_with("broken")
  first.click("Discard it")
  enter(open_tab("/?step=setup"), "Club name", "Elm Street")
  first.click("Discard")
  first.reload()
  expect offered(first).is_empty() and read(first, "h1") == ["Elm Street"]
}

test "the club that's on the screen outlasts discarding the text that was stored over it" {
  tab = open_small_club()
  store_text(tab, "broken")
  discard_first(tab, "Discard")
  tab.reload()
  expect offered(tab).is_empty() and read(tab, "h3") == ["Rice", "Oil"]
}

test "damaged storage is reported" {
  ids_repeat = json.encode(small_club()).replace(`"id":2`, `"id":1`)
  tab = open_stored(each<Text>("garbage", ids_repeat))
  expect read(tab, ".waiting")[0].contains("can't be read")
}

test "a club that can't be read is offered as a file until it's discarded" {
  tab = open_with("broken")
  expect read(tab, "h1") == ["Maple Street Buying Club"]
  tab.click("Save it as a file")
  enter(tab, "Club name", "Elm Street")
  tab.reload()
  tab.click("Save it as a file")
  expect tab.downloads().map(it => it.body.utf8_lossy()) == ["broken", "broken"]
  tab.click("Discard it")
  tab.click("Discard")
  tab.reload()
  expect not tab.is_visible("Save it as a file") and read(tab, "h1") == ["Elm Street"]
}
