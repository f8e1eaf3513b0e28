// The book that a first visit opens. The first poem was written for this page, and the rest are in
// the public domain. Between them they have steps, wraps, a spread and a stanza that has to split.
import ./rules/collection { Collection, Entry }

const compositor: [u8] = embed "sample/compositor.txt"
const spider: [u8] = embed "sample/spider.txt"
const pied_beauty: [u8] = embed "sample/pied_beauty.txt"
const dover_beach: [u8] = embed "sample/dover_beach.txt"
const last_duchess: [u8] = embed "sample/last_duchess.txt"

pub const sample_collection = Collection {
  title: "Small Households",
  author: "A sampler of verse",
  entries: [
    Entry { id: 1, title: "To the Compositor", text: compositor.utf8_lossy() },
    Entry { id: 2, title: "A Noiseless Patient Spider", text: spider.utf8_lossy() },
    Entry { id: 3, title: "Pied Beauty", text: pied_beauty.utf8_lossy() },
    Entry { id: 4, title: "Dover Beach", text: dover_beach.utf8_lossy() },
    Entry { id: 5, title: "My Last Duchess", text: last_duchess.utf8_lossy() },
  ],
}
