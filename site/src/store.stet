// The merchant's book, which is saved in the browser, and the prices that follow from it.
import json { Json }
import storage
import ./example
import ./rules/pricing { Book }
import ./rules/summary { summarize }
import ./rules/wine { name_key }

pub data Saved { book: Book, is_example: Bool = false }
pub Saved is Json

live slot = storage.slot("ardoise", Saved { book: example.book(), is_example: true })

pub live book = @slot.value.book
pub live pricing = @book.reprice()

// The lines as people expect to read them, by grower and then from the cheapest up.
pub live lines = @pricing.lines.sorted_by(line => (name_key(line.wine.grower), line.cost))
pub live summary = summarize(@pricing)
