// Lists that can grow without end are sent a page at a time.
import json { Json }
import server/http

pub type PageSize = Int where 1 <= it <= 200
pub data PageQuery is http.Query { cursor: Text = "", limit: PageSize = 50 }

// `next` is the cursor of the following page.
pub data Page<Item> { items: List<Item>, next: Text? }
pub Page<Item: Json> is Json { writes_null = true }
