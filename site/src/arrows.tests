// Which wraps keep their arrows when Design has them off.
import test_tabs { BrowserTab, css }
import ./helpers { on_page, open_collection, rows_on }
import ./rules/collection { Collection }
import ./rules/design { Design }
import ./rules/typewriter { collection_of }

with test_tabs

const evening =
  "The long evening light goes over the water and the boats come home along the channel"

fn open_without_arrows(texts: [Text]) -> BrowserTab {
  open_collection(Collection { ..collection_of(texts), design: Design { has_wrap_arrows: false } })
}

// These rows of the page, and no others, are behind an arrow, in the preview and in print.
fn expect_arrows(tab: BrowserTab, folio: Int, rows: [Text]) {
  expect tab.texts(on_page(folio, ".wrap-arrow + .words")) == rows
  tab.set_printing(true)
  expect tab.texts(css(".printed [aria-label='Page {folio}'] .wrap-arrow + .words")) == rows
  tab.set_printing(false)
}

test "a poem keeps its arrows if a step begins where its wraps hang, and another doesn't" {
  tab = open_without_arrows([evening, "Now\n> and then the long step\n{evening}"])
  expect tab.texts(css(".spread .wrap .words"))
    == ["come home along the channel", "come home along the channel"]
  expect_arrows(tab, 4, [])
  expect_arrows(tab, 5, ["come home along the channel"])
}

test "a poem keeps its arrows if a row has moved left, though that row has none" {
  line = "The long evening light goes over the water and all of the"
  tab = open_without_arrows(["{line}\n> unremembered boats"])
  expect rows_on(tab, 4) == ["A", line, "unremembered", "boats"]
  expect_arrows(tab, 4, ["boats"])
}

test "a title has no arrows, even in a poem that keeps them" {
  tab = open_without_arrows(["Now\n> and then the long step\n{evening}"])
  tab.type("Poem title", "The long evening light goes over the water and the boats")
  expect tab.count(on_page(4, ".set-title.wrap")) == 1
  expect_arrows(tab, 4, ["come home along the channel"])
}
