// Says when two email addresses are the same mailbox, which is when they differ only in case.
import smtp

// Returns the spelling that all of a mailbox's addresses have in common.
pub fn key(address: Str) -> Text { address.lower_ascii() }

pub fn is_same(one: smtp.Address, other: smtp.Address) -> Bool {
  key(one.as_str()) == key(other.as_str())
}
