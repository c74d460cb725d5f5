// Who may do what. The roles are separate jobs, so a higher one doesn't include the lower ones.
import error

// `level` is what server/members stores.
pub table Role | level: Int {
  surveyor     | 0
  editor       | 1
  supervisor   | 2
}

// Fails with 403 unless `level` is that of the role.
pub fn permit(level: Int, role: Role) {
  if level != role.level {
    fail error.forbidden("this needs the {role} role", code: "wrong_role")
  }
}
