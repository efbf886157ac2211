// A reply is any number of rows that begin with "* ", and then one line that begins with OK or ERR.
import ./rejection { Rejection }

pub type Reply {
  pub readonly rows: List<Text>,
  pub readonly status: Text,
  pub readonly is_last: Bool = false,
}

pub fn ok(summary: Str = "", take rows: List<Text> = []) -> Reply {
  Reply { rows, status: if summary.is_empty() { "OK" } else { "OK {summary}" } }
}

pub fn goodbye() -> Reply { Reply { rows: [], status: "OK bye", is_last: true } }

pub fn rejected(reason: Rejection, take rows: List<Text> = []) -> Reply {
  Reply { rows, status: "ERR {reason.code.name} {reason.detail}" }
}

pub fn Reply.is_ok(self) -> Bool { @status.starts_with("OK") }
