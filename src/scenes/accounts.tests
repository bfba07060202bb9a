// Who may give out roles.
import server/scenarios
import ../main { with_server }
import ./client { log_in, set_role, sign_up }

test "only an administrator gives out roles, and only the founder demotes one" with scenarios {
  with_server(() => {
    (root, ann, bo) = (log_in("root"), sign_up("ann"), sign_up("bo"))
    expect set_role(ann, "ann", "reviewer") == 403
    expect set_role(root, "ann", "reviewer") == 204
    expect set_role(ann, "bo", "reviewer") == 403
    expect set_role(root, "nobody", "reviewer") == 404
    expect set_role(root, "ann", "administrator") == 204
    expect set_role(ann, "bo", "administrator") == 204
    expect set_role(bo, "ann", "contributor") == 403
    expect set_role(root, "ann", "contributor") == 204
  })
}
