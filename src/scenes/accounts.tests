// Joining, signing in, and roles.
import tasks
import server/scenarios { anonymous, as_user }
import /src/main { with_server }
import ./helpers { drain, join, log_in, role_body }

test "someone who joins can do nothing until they have a role, or once they lose it"
    with scenarios {
  with_server(() => {
    root = log_in("root")
    ann = as_user("ann")
      .with_login(anonymous().post("/join", "name=ann&password=ann+password", :form))
    expect ann.put("/procedures/drain/revisions/1", drain).status() == 403

    listed = root.get("/members")
    expect listed.text_at("items.1.role") == "waiting"
    path = "/members/{listed.text_at("items.1.id")}/role"
    expect ann.put(path, role_body(:admin)).status() == 403
    expect root.put(path, role_body(:author)).status() == 204
    expect ann.put("/procedures/drain/revisions/1", drain).status() == 201
    expect root.put(path, role_body(:reader)).status() == 204
    expect ann.put("/procedures/drain/revisions/2", drain).status() == 403
  })
}

test "an admin is always left, even if two demote each other at once" with scenarios {
  with_server(() => {
    (ann, ann_id) = join("ann", :admin)
    (bo, bo_id) = join("bo", :admin)
    expect ann.put("/members/{ann_id}/role", role_body(:reader)).text_at("error") == "own_role"

    demotions = [(ann, bo_id), (bo, ann_id)]
    statuses = simulate(only: [], () => tasks.map_index(2, i => {
      demotions[i].0.put("/members/{demotions[i].1}/role", role_body(:reader)).status()
    }))

    expect statuses.sorted() == [204, 403]
  })
}

test "a new password ends the old sessions" with scenarios {
  with_server(() => {
    (stolen, root) = (log_in("root"), log_in("root"))
    changed =
      root.post("/password", `{"old_password":"root password","new_password":"another one!"}`)
    expect root.with_login(changed).get("/members").status() == 200
    expect stolen.get("/members").status() == 401
  })
}

test "signing out ends that session, and no other" with scenarios {
  with_server(() => {
    _ = join("ed", :reader)
    (first, second) = (log_in("ed"), log_in("ed"))
    expect first.post("/logout", "").status() == 204
    expect first.get("/published").status() == 401 and second.get("/published").status() == 200
  })
}
