// Who a client is. The operator gives each member of staff and each customer a token.
import net
import server/auth_throttle
import server/config
import ./names { Name }
import ./rejection { Rejection }

pub type User = staff(Name) | customer(Name)

pub type Accounts { staff: config.Tokens, customers: config.Tokens }

pub fn read_accounts() -> Accounts {
  staff = config.tokens_from_env("STAFF_TOKENS")
  customers = config.tokens_from_env("CUSTOMER_TOKENS")
  if staff.overlaps(customers) {
    fail config.exit_error(2, "a token is in both STAFF_TOKENS and CUSTOMER_TOKENS")
  }

  for name in staff.names() + customers.names() {
    if Name.of(name) is none {
      fail config.exit_error(2, "{name} isn't 1 to 64 of a-z 0-9 - _ .")
    }
  }

  Accounts { staff, customers }
}

pub fn Accounts.identify(self, socket: net.Conn, token: Str) -> User {
  // Customers come first, since a miss counts as a wrong guess and they sign in more often.
  if owner(socket, token, @customers) is some(name) { return :customer(name) }
  :staff(owner(socket, token, @staff) else fail Rejection(:denied, "that token isn't known"))
}

pub fn Accounts.check_customer_exists(self, name: Name) {
  if not @customers.has(name) { fail Rejection(:missing, "there's no customer {name}") }
}

fn owner(socket: net.Conn, token: Str, tokens: config.Tokens) -> Name? {
  match auth_throttle.verify_token_text(socket, token, tokens) {
    :valid(name) => Name.of(name) else panic("read_accounts checked every name")
    :invalid => none
    :try_later => fail Rejection(:busy, "there have been too many wrong tokens")
  }
}
