// Types that the requests and replies of several routes share.
import json { Json }
import sql { Row }
import time { YearMonth }
import server/http
import server/owned

pub type Name = Text where 1 <= it.char_count() <= 200 and not it.is_blank()

// The reply to a request that adds a row.
pub data Added is Json, Row { id: Int }

// A list's `after` and `limit`, from the query string.
pub type Paging = owned.Wanted<100>

// Narrows a list to one match, one photographer or both.
pub data CreditFilter is http.Query { match_id: Int? = none, photographer_id: Int? = none }

pub fn CreditFilter.narrow<T: sql.Named>(self, take all: sql.Rows<T>) -> sql.Rows<T> {
  var rows = all
  if @match_id is some(id) { rows = rows.where("match_id = {id}") }
  if @photographer_id is some(id) { rows = rows.where("photographer_id = {id}") }
  rows
}

// Narrows a list to one client, one month or both.
pub data ClientFilter is http.Query { client_id: Int? = none, month: YearMonth? = none }

pub fn ClientFilter.narrow<T: sql.Named>(self, take all: sql.Rows<T>) -> sql.Rows<T> {
  var rows = all
  if @client_id is some(id) { rows = rows.where("client_id = {id}") }
  if @month is some(month) { rows = rows.where("month = {month}") }
  rows
}
