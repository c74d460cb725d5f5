// What every list's request and reply have in common.
import json { Json }
import server/http
import server/store

pub type PageSize = Int where 1 <= it <= 1_000

// `from` is the `next` of the page before.
pub data Cursor { from: Text = "", limit: PageSize = 100 }
pub Cursor is http.Query

pub data Listing<Item: Owned> { items: List<Item>, next: Text? }
pub Listing<Item: Json + Owned> is Json { writes_null = true }

pub fn listing<Item: Owned>(take page: store.Page<Item>) -> Listing<Item> {
  Listing { items: take page.items, next: take page.next }
}
