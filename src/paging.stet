// The query and the reply of a list that comes in pages.
import json { Json }
import server/http

pub type PageSize = Int where 1 <= it <= 200
pub data Wanted is http.Query { cursor: Text = "", limit: PageSize = 50 }

// `next` is the cursor of the following page, and is left out on the last.
pub data Listing<T> { items: List<T>, next: Text? }
pub Listing<T: Json> is Json
