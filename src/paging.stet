// The query and the reply that all lists share.
import json { Json }
import server/http

pub type PageSize = Int where 1 <= it <= 1_000

// `from` is the previous page's `next`.
pub data Wanted { from: Text = "", limit: PageSize = 100 }
pub Wanted is http.Query

pub data Page<Item> { items: List<Item>, next: Text? }
pub Page<Item: Json> is Json { writes_null = true }
