// The lines that clients send, and those that they get back.
import ./owner { Reply }

pub const max_line_size = 1024

pub type Command = status

pub fn parse(line: [u8]) -> Command? {
  match (try line.utf8()).words().list() {
    ["status"] => :status
    else => none
  }
}

pub fn format(reply: Reply) -> Text {
  match reply {
    :status(status) => "status rate {status.rate}\n"
  }
}
