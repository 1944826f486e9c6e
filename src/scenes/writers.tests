// Starting the server with a writer's name, and replacing a writer.
import server/scenarios {
  Reply, TestClient, as_user, checkpoint, kill, power_loss, program_is_running, send_sigterm,
  set_disk_fault, start, stored_rows,
}
import ../main
import ./helpers {
  change_password, join_approved, join_unapproved, log_in, open_issue, set_approval, try_close,
  try_log_in, upload, with_server,
}

with scenarios

fn start_with_writer(name: Str) {
  start(["WRITER_NAME={name}", "WRITER_PASSWORD={name} password"])
}

// Expects a start with these settings to fail before it serves, and returns its last log line.
fn refused_start(name: Str, password: Str) -> Text {
  if program_is_running() { kill() }
  since = checkpoint()
  start(["WRITER_NAME={name}", "WRITER_PASSWORD={password}"])
  expect not program_is_running() and since.exit_codes() == [2]
  expect not since.was_logged("listening")
  expect password.is_empty() or since.places_reached(password).is_empty()
  since.log_lines().last() else panic("it said nothing")
}

test "the first start needs a writer's name, and a later one with it still works" {
  scenarios.run(main.main, autostart: false, () => {
    since = checkpoint()
    start([])
    expect not program_is_running() and since.exit_codes() == [2]
    expect since.was_logged("WRITER_NAME") and not since.was_logged("listening")

    start_with_writer("writer")
    expect log_in("writer").get("/approvals").status() == 200
  })
}

test "a new writer replaces the old one for good" {
  with_server(() => {
    (writer, a) = (log_in("writer"), join_approved("a"))
    issue = open_issue(writer)
    start_with_writer("editor")
    editor = log_in("editor")
    expect try_close(editor, issue).status() == 200
    for next_name in ["writer", "a", "A", "Writer", "", "Editor", "editor"] {
      expect upload(writer, issue, "[]").status() == 401
      expect try_log_in("writer", "writer password").status() == 403
      expect upload(a, issue, "[]").status() == 403
      expect upload(editor, issue, "[]").status() == 200
      expect editor.get("/sponsors").json_at("items") == `["a"]`
      expect set_approval(editor, "writer", true).status() == 404
      if next_name is "" | "editor" | "Editor" {
        start_with_writer(next_name)
      } else {
        expect refused_start(next_name, "{next_name} password").contains("WRITER_NAME")
        start(["WRITER_NAME="])
      }
    }
  })
}

test "the server doesn't start with a name that it can't make the writer's" {
  with_server(() => {
    (writer, editor) = (log_in("writer"), join_unapproved("editor"))
    expect refused_start("editor", "a valid password").contains("WRITER_NAME: a sponsor has")
    expect refused_start("chief", "short").contains("WRITER_PASSWORD: it has to be 8 to")

    start(["WRITER_NAME=writer", "WRITER_PASSWORD=short"])
    expect writer.get("/approvals").json_at("items") == `[{"name":"editor","approved":false}]`
    expect editor.get("/approvals").status() == 403

    start_with_writer("chief")
    expect refused_start("writer", "writer password")
      .contains("WRITER_NAME: that writer was replaced")
    start(["WRITER_NAME="])
    expect log_in("chief").get("/approvals").status() == 200
    expect writer.get("/approvals").status() == 401 and editor.get("/approvals").status() == 403
  })
}

test "a new writer who can't be added stops the start, which says why" {
  (name, password, reason) = each(
    ("chief", "", "WRITER_PASSWORD: it isn't set"),
    ("chief", "iloveyou", "WRITER_PASSWORD: it's one of the most common"),
    ("chief", "ab".repeat(2_049), "WRITER_PASSWORD: it has to be 8 to"),
    ("chief", "a valid password\n", "WRITER_PASSWORD: it contains a line break"),
    ("chief", " ".repeat(9), "WRITER_PASSWORD: it contains only spaces"),
    (" ", "a valid password", "WRITER_NAME: "),
    ("a".repeat(400), "a valid password", "WRITER_NAME: "),
  )
  with_server(() => {
    writer = log_in("writer")
    rows = stored_rows()
    expect refused_start(name, password).contains(reason)
    start(["WRITER_NAME="])
    expect stored_rows() == rows and writer.get("/approvals").status() == 200

    start_with_writer("chief")
    expect log_in("chief").get("/approvals").status() == 200
  })
}

test "the server doesn't start if the disk has no room for the new writer" {
  with_server(() => {
    writer = log_in("writer")
    send_sigterm()
    set_disk_fault(:full)
    expect refused_start("chief", "chief password").contains("WRITER_NAME: its account couldn't")

    set_disk_fault(:ok)
    start(["WRITER_NAME="])
    expect writer.get("/approvals").status() == 200
  })
}

test "whatever fails as a writer is replaced, a server that's up has only the new one" {
  set_time_limit(5m)
  with_server(() => {
    writer = log_in("writer")
    simulate(() => start_with_writer("editor"))
    expect try_log_in("editor", "editor password").status() == 200
    expect writer.get("/approvals").status() == 401
  })
}

// A plain model of who can get in, which remembers every password and token that there has been.
type Person = writer | editor | deputy | acme

type AccountStep =
  | log_in(Person)
  | change_password(Person, Bool)  // whether they know the old one
  | start_as(Person, Bool)         // whether WRITER_PASSWORD is valid
  | crash

// Only the last password works, and only the tokens that were got with it.
data ModelAccount { passwords: List<Text>, tokens: List<(TestClient, Text)> = [] }

data Accounts { writer: Person, known: Map<Person, ModelAccount> }

fn Accounts.password_of(self, person: Person) -> Text? {
  if person != @writer and person is not :acme { return none }
  try (try @known.get(person)).passwords.last()
}

fn Accounts.keep_token(edit self, person: Person, password: Str, reply: Reply) -> TestClient {
  client = as_user(person.name).with_login(reply)
  edit account = @known.get_or_insert(person, ModelAccount { passwords: [] })
  account.passwords.push_unique(password)
  account.tokens.push((client, password))
  client
}

fn Accounts.log_in(edit self, person: Person, password: Str) -> TestClient {
  @keep_token(person, password, try_log_in(person.name, password))
}

fn Accounts.take_step(edit self, step: AccountStep, unused_password: Str) {
  match step {
    :log_in(person) => _ = @log_in(person, @password_of(person) else return)
    :change_password(person, knows_it) => {
      password = @password_of(person) else return
      sent = if knows_it { password } else { "a wrong guess" }
      reply = change_password(@log_in(person, password), sent, unused_password)
      expect reply.status() == if knows_it { 200 } else { 403 }
      if knows_it { _ = @keep_token(person, unused_password, reply) }
    }
    :start_as(person, is_valid) => {
      password = if is_valid { unused_password } else { "x-y-z" }
      is_new = not @known.has(person)
      if person == @writer or (is_new and is_valid) {
        start(["WRITER_NAME={person.name}", "WRITER_PASSWORD={password}"])
      } else {
        wrong = if is_new { "WRITER_PASSWORD" } else { "WRITER_NAME" }
        expect refused_start(person.name, password).contains(wrong)
        start(["WRITER_NAME="])
      }

      if is_new and is_valid {
        @writer = person
        _ = @log_in(person, password)
      } else {
        expect try_log_in(person.name, password).status() == 401
      }
    }
    :crash => {
      power_loss()
      start([])
    }
  }
}

test "only current passwords, tokens and writers ever work" (steps: [AccountStep; 8]) {
  set_time_limit(5m)
  with_server(() => {
    _ = join_unapproved("acme")
    var model = Accounts { writer: :writer, known: Map() }
    for person in [Person.writer, :acme] { _ = model.log_in(person, "{person.name} password") }
    for at, step in steps { model.take_step(step, "the password of step {at}") }
    for person, account in model.known {
      current = model.password_of(person)
      for (client, password) in account.tokens {
        expect client.get("/issues").status() == if password == current { 200 } else { 401 }
      }

      for password in account.passwords {
        refusal = if password == account.passwords.last() { 403 } else { 401 }
        expect try_log_in(person.name, password).status()
          == if password == current { 200 } else { refusal }
      }
    }
  })
}
