// Editors record, correct and remove pictures, and everyone who's signed in can look them up.
import error
import json { Json }
import sql { Row }
import time { Date }
import server/db { Page, Tx }
import server/http { Created }
import server/row
import server/verbs { Verbs }
import ./access { Editor, User }
import ./division { Credit }
import ./matches
import ./wire { Added, CreditFilter, Paging }

pub fn add_routes(edit router: http.Router<Text>) {
  router.change("POST /pictures", add_picture)
  router.change("PUT /pictures/:id", correct_picture)
  router.change("DELETE /pictures/:id", remove_picture)
  router.read("GET /pictures", list_pictures)
  router.read("GET /pictures/:id", show_picture)
}

type Caption = Text where 1 <= it.char_count() <= 2000 and not it.is_blank()

data PictureDetails is Json { match_id: Int, photographer_id: Int, caption: Caption }
data Picture is Json, Row { id: Int, match_id: Int, photographer_id: Int, caption: Text }

fn PictureDetails.credit(self) -> Credit {
  Credit { match_id: @match_id, photographer_id: @photographer_id }
}

fn add_picture(editor: Editor, edit tx: Tx, new: PictureDetails) -> Created<Added> {
  matches.check_assigned(edit tx, new.credit())
  Created(row.required(tx.execute_one<Added>("""
    insert into {access.pictures_to_change(editor)} (match_id, photographer_id, caption)
    values ({new.match_id}, {new.photographer_id}, {new.caption}) returning id
    """)))
}

fn correct_picture(editor: Editor, edit tx: Tx, id: Int, details: PictureDetails) {
  pictures = access.pictures_to_correct(editor)
  _ = error.found(tx.find<Picture>(pictures, id))
  matches.check_assigned(edit tx, details.credit())
  tx.must_change("""
    update {pictures}
    set match_id = {details.match_id}, photographer_id = {details.photographer_id},
      caption = {details.caption}
    where id = {id}
    """)
}

// This succeeds even if the picture has been used or sold, since an editor mustn't learn that.
fn remove_picture(editor: Editor, edit tx: Tx, id: Int) {
  tx.must_change("update {access.pictures_to_change(editor)} set is_listed = null where id = {id}")
}

pub fn check_known(edit tx: Tx, id: Int) {
  if tx.find<Picture>(access.pictures(), id) is none {
    fail error.bad_request("there's no such picture", code: "unknown_picture")
  }
}

// The picture has to be known.
pub fn match_day(edit tx: Tx, id: Int) -> Date {
  row.required(tx.one<Date>("""
    select match.played_on from {access.pictures()}
    join {access.matches()} on match.id = picture.match_id where picture.id = {id}
    """))
}

fn list_pictures(_: User, filter: CreditFilter, paging: Paging) -> Page<Picture> {
  rows = filter.narrow(access.pictures())
  db.page<Picture>(rows, "id", paging.page())
}

fn show_picture(_: User, id: Int) -> Picture {
  error.found(db.find<Picture>(access.pictures(), id))
}
