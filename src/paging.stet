// Lists are sent a page at a time. A client passes one page's `next` as the following one's `from`.
import json { Json }
import server/http
import server/store { InMemory, SavedKey }

type PageSize = Int where 1 <= it <= 1000

// The parameters that every list takes. A list that has filters too holds this as a `format.Flat`.
pub data PageQuery is http.Query { from: Text = "", limit: PageSize = 100 }

pub data PageView<T> { items: List<T>, next: Text? }
pub PageView<T: Json> is Json { writes_null = true }

// The page of these rows that was asked for. `view` returns none to leave a row out.
pub fn PageQuery.page_of<K: SavedKey, V: Copy + Owned, O: store.Order<K, V, InMemory>, T: Owned>(
  self,
  take rows: store.Iter<K, V, InMemory, O>,
  view: fn(K, V) -> T?,
) -> PageView<T> {
  require not rows.has_started

  page = rows.page(@from, @limit, view)
  PageView { items: page.items, next: page.next }
}
