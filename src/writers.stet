// Adding the writer's account as the server starts, and replacing it with a new one.
import settings
import server/account
import server/members
import server/saved_state { Tx }
import ./state { database, writer_role }

// The first start has to add the writer, before a sponsor can sign up and take that name. Any start
// with a name fails unless it's then a present writer's.
pub fn set_up() {
  name = settings.text("WRITER_NAME") else {
    if not database.members().list(limit: 1).items.is_empty() { return }
    fail settings.invalid("WRITER_NAME", "it has to be set the first time that the server starts")
  }

  if database.members().by_name(name) is none { add_writer() }
  member = database.members().by_name(name) else fail settings.invalid(
    "WRITER_NAME",
    "its account couldn't be added, as the log says above",
  )

  if member.role < writer_role {
    fail settings.invalid("WRITER_NAME", "a sponsor has that name")
  }

  if member.disabled {
    fail settings.invalid("WRITER_NAME", "that writer was replaced for good")
  }
}

// This replaces any earlier writer in the same change, so that a crash can't leave both.
fn add_writer() {
  // This fails for a bad password, where the next call would only log a warning.
  _ = account.hash_env_password("WRITER_PASSWORD", account.PasswordRules {})
  members.add_admin_from_env_with(
    "WRITER_NAME",
    "WRITER_PASSWORD",
    database,
    role: writer_role,
    (draft, writer) => { disable_other_writers(edit draft.tx, writer.id) },
  )
}

// They keep their names and roles, so that nobody takes a name again or lists one as a sponsor.
fn disable_other_writers(edit tx: Tx, writer_id: Str) {
  for member in tx.members.list().items {
    if member.role >= writer_role and member.id != writer_id {
      members.disable(edit tx, member.id, members.allowed_by_app(), database)
    }
  }
}
