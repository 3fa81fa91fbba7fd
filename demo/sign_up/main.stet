// Checks sign-up forms, as a web service would.
import validate { Value }

// The service's own errors.
table Problem        | message: Str {
  not_an_address     | "isn't an e-mail address"
  password_too_short | "needs at least 10 characters"
  password_no_digit  | "needs a digit"
  passwords_differ   | "doesn't match the password"
}

Problem is Shown {
  fn text(self) -> Text { @message }
}

type Input = validate.Input<Problem>

// The service's own types.
type Email { address: Text }
type Age = Int where 13 <= it <= 130
type Plan = free | team
type Contact = phone(Int) | mail(Email)

data SignUp { email: Email, password: Text, age: Age?, plan: Plan, backups: List<Contact> }

// An ordinary constructor, which knows nothing of the package.
fn Email.new(address: Str) -> Email {
  (user, domain) = address.cut('@')
  if user.is_empty() or (domain else "").is_empty() { fail Problem.not_an_address }
  Email { address }
}

fn check_email(input: Input) -> Email { Email.new(input.text()) }

fn check_age(input: Input) -> Age { input.parse_int(13, 130) }

fn check_password(input: Input) -> Text {
  password = input.text()
  input.ensure_all([
    (password.char_count() >= 10, :password_too_short),
    (password.bytes.any(byte => byte.is_digit()), :password_no_digit),
  ])

  password
}

fn check_contact(input: Input) -> Contact {
  input.either(phone => :phone(phone.int(min: 0)), mail => :mail(check_email(mail)))
}

fn check_sign_up(input: Input) -> SignUp {
  var form = input.record()
  email = form.field("email", check_email)
  password = form.field("password", check_password)
  repeated = form.field("repeated", Input.text)
  form.rule(password, repeated, at: "repeated", (a, b) => if a != b {
    fail Problem.passwords_differ
  })

  age = form.optional("age", check_age)
  plan = form.field("plan", field => field.one_of(Plan.all))
  backups = form.optional("backups", field => field.list(check_contact, max: 3))

  passed = form.finish()
  SignUp {
    email: passed.get(email),
    password: passed.get(password),
    age: passed.get(age),
    plan: passed.get(plan),
    backups: passed.get(backups) else [],
  }
}

fn reply(body: Str) -> Text {
  sign_up = validate.run(Value.from_json(body), check_sign_up) catch validate.Invalid(report) {
    return "Please mend these:\n{report}"
  }

  "Welcome to the {sign_up.plan} plan, {sign_up.email.address}."
}

fn main() {
  good = `{"email": "ann@example.org", "password": "2 green herons", "repeated": "2 green herons", "plan": "team"}`
  bad = `{"email": "bob", "password": "3 grey otters", "repeated": "3 gray otters", "age": "9", "backups": [5550100, "bob"]}`
  Console.print(reply(good))
  Console.print(reply(bad))
}
