import server/http

pub type Limit = Int where 1 <= it <= 200

// The query of a route that lists things. `from` is the `next` of the reply before.
pub data Paging { from: Text = "", limit: Limit = 50 }
pub Paging is http.Query
