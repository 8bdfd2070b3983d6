// Lists are sent a page at a time. A client passes one page's `next` as the following one's `from`.
import json { Json }
import server/http
import server/store

pub type PageSize = Int where 1 <= it <= 1000

pub const usual_size = 100

pub data Wanted is http.Query { from: Text = "", limit: PageSize = usual_size }

pub data PageView<T> { items: List<T>, next: Text? }
pub PageView<T: Json> is Json { writes_null = true }

pub fn view<T: Owned>(take page: store.Page<T>) -> PageView<T> {
  PageView { items: page.items, next: page.next }
}
