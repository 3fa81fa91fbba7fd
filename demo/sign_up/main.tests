import system { FakeLog, FakeStdout }

test "the demo welcomes one form, and lists all that's wrong with the other" {
  var stdout = FakeStdout.new()
  code = with Console = edit stdout, Log = FakeLog.new() { main() }
  expect code == 0
  expect stdout.out.utf8_lossy().lines() == [
    "Welcome to the team plan, ann@example.org.",
    "Please mend these:",
    "email: isn't an e-mail address",
    "repeated: doesn't match the password",
    "age: must be at least 13",
    "plan: is required",
    "backups[1]: matches no alternative: (must be a whole number) or (isn't an e-mail address)",
  ]
}

test "a weak password has each fault listed, and isn't compared with its repeat" {
  expect reply(`{"email": "a@b", "password": "otter", "repeated": "", "plan": "free"}`).lines()
    == ["Please mend these:", "password: needs at least 10 characters", "password: needs a digit"]
}
