// How a client asks for one page of a list.
import server/http

pub type PageSize = Int where 1 <= it <= 200

// `from` is the previous page's `next`. A list that takes filters has this as a `Flat` field beside
// them, since reading it as a separate input would change which bad value a 400 names.
pub data Paging is http.Query { from: Text = "", limit: PageSize = 50 }
