// Types that the requests and replies of several routes share.
import json { Json }
import sql { Row }

pub type Name = Text where 1 <= it.char_count() <= 200 and not it.is_blank()

// The reply to a request that adds a row.
pub data Added is Json, Row { id: Int }
