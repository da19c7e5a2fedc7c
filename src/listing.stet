// How stored rows are sent: each with its code, and many of them a page at a time.
import format { Flat }
import json { Json }
import server/http
import server/store

pub type PageSize = Int where 1 <= it <= 200
pub data PageQuery is http.Query { from: Text = "", limit: PageSize = 50 }

pub data Entry<T> { code: Text, row: Flat<T> }
pub Entry<T: Json> is Json

// Pass `next` as `from` to get the following page.
pub data Listing<T> { items: List<T>, next: Text? }
pub Listing<T: Json> is Json

pub fn entry<T: Copy + Owned>(code: Str, row: T) -> Entry<T> { Entry { code, row: Flat(row) } }

pub fn page_of<T: store.Row + Copy + Owned, By: store.Indexes<Text, T>>(
  rows: store.Table<Text, T, store.InMemory, By>,
  query: PageQuery,
) -> Listing<Entry<T>> {
  page = rows.all().page(query.from, query.limit, (code, row) => entry(code, row))
  Listing { items: page.items, next: page.next }
}
