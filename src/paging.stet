// How lists are asked for and sent, a page at a time.
import json { Json }
import server/http
import server/store

pub const max_page_size = 200

pub type PageSize = Int where 1 <= it <= max_page_size

// `from` is the `next` of the page before.
pub data Paging is http.Query { from: Text = "", limit: PageSize = 50 }

pub data Listing<Item: Owned> { items: List<Item>, next: Text? }
pub Listing<Item: Json + Owned> is Json { writes_null = true }

pub fn Listing.of<Item: Owned>(take page: store.Page<Item>) -> Listing<Item> {
  Listing { items: take page.items, next: take page.next }
}
