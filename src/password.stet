// Session passwords. Only this module can look inside one, and nothing here gives one back.

sealed Hidden

// `line` is where the list of peers has it.
pub type Password { pub readonly line: Int, bytes: Hidden<List<u8>> }

pub fn Password.new(line: Int, bytes: [u8]) -> Password {
  Password { line, bytes: Hidden(copy bytes) }
}
