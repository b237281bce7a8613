// Types that the requests and replies of several routes share.
import json { Json }
import sql { Row }
import time { YearMonth }
import server/http
import server/owned

pub type Name = Text where 1 <= it.char_count() <= 200 and not it.is_blank()

// The reply to a request that adds a row.
pub data Added is Json, Row { id: Int }

// A list's `after` and `limit`, from the query string.
pub type Paging = owned.Wanted<100>

// Narrows a list to one match, one photographer or both.
pub data CreditFilter is http.Query { match_id: Int? = none, photographer_id: Int? = none }

// Narrows a list to one client, one month or both.
pub data ClientFilter is http.Query { client_id: Int? = none, month: YearMonth? = none }
