// The shape of every list that's sent in pages.
import json { Json }
import server/http
import server/store

pub type PageSize = Int where 1 <= it <= 200

pub data Wanted is http.Query { from: Text = "", limit: PageSize = 50 }

// To get the following page, a client sends `next` back as `from`.
pub data Page<T> { items: List<T>, next: Text? }
pub Page<T: Json> is Json { writes_null = true }

pub fn Page.new<T: Owned>(take page: store.Page<T>) -> Page<T> {
  Page { items: page.items, next: page.next }
}
