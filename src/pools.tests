import keys
import tasks
import server/scenarios
import ./scene { add_coop, add_person, with_server }

with scenarios, Keys, keys.KeyChecks = scene.fake_keys()

test "an agreement is recorded, replaced and ended, and only its team sees it" {
  with_server(() => {
    coop = add_coop()
    path = "/matches/{coop.derby}/pool"
    expect coop.editor.get(path).status() == 404
    expect coop.set_pool(coop.derby, [(coop.ann.id, 1), (coop.bob.id, 1)]).status() == 204
    expect coop.set_pool(coop.derby, [(coop.bob.id, 2), (coop.ann.id, 3)]).status() == 204
    expect coop.bob.api.get(path).json_at("members")
      == `[{"photographer_id":3,"shares":3},{"photographer_id":4,"shares":2}]`
    expect add_person("cy", :photographer).api.get(path).status() == 404
    expect coop.bob.api.delete(path).status() == 403

    assignment = "/matches/{coop.derby}/photographers/{coop.bob.id}"
    expect coop.editor.delete(assignment).status() == 409
    expect coop.editor.delete(path).status() == 204
    expect coop.editor.delete(assignment).status() == 204
  })
}

test "a pool has two or more different members, who cover the match and have shares" {
  with_server(() => {
    coop = add_coop()
    (ann, bob) = (coop.ann.id, coop.bob.id)
    expect coop.set_pool(coop.derby, []).status() == 400
    expect coop.set_pool(coop.derby, [(ann, 1)]).status() == 400
    expect coop.set_pool(coop.derby, [(ann, 1), (bob, 1), (ann, 2)]).status() == 400
    expect coop.set_pool(coop.derby, [(ann, 1), (bob, 0)]).status() == 400
    expect coop.set_pool(coop.final, [(ann, 1), (bob, 1)]).text_at("code") == "not_assigned"
    expect coop.set_pool(99, [(ann, 1), (bob, 1)]).status() == 404
  })
}

test "two agreements that are recorded at once aren't mixed" {
  with_server(() => {
    coop = add_coop()
    (cy, di) = (add_person("cy", :photographer), add_person("di", :photographer))
    id = scene.add_match(coop.editor, "Cup", [coop.ann.id, coop.bob.id, cy.id, di.id])
    pools = [[(coop.ann.id, 1), (coop.bob.id, 1)], [(cy.id, 1), (di.id, 1)]]
    expect tasks.map_index(2, at => coop.set_pool(id, pools[at]).status()) == [204, 204]
    expect coop.editor.get("/matches/{id}/pool").int_at("members.size") == 2
  })
}
