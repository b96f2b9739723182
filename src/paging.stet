// The query and the reply that every list shares.
import json { Json }
import server/http
import server/store

pub type PageSize = Int where 1 <= it <= 200
pub data Paging is http.Query { from: Text = "", limit: PageSize = 50 }

// This is a Text, since a whole number that's too large for an Int is still a whole number.
pub type WholeNumber = Text
  where not it.is_empty() and it.bytes.all(byte => byte.is_digit()), "must be a whole number"

pub data Listing<T: Owned> { items: List<T>, next: Text? }
pub Listing<T: Json + Owned> is Json { writes_null = true }

pub fn listing<T: Copy + Owned>(take page: store.Page<T>) -> Listing<T> {
  Listing { items: page.items, next: page.next }
}
