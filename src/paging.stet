// What every list's query has.
import server/http

type PageSize = Int where 1 <= it <= 1000

// `cursor` is the `next` of the page before.
pub data Paging is http.Query { cursor: Text = "", limit: PageSize = 100 }
