// An account's name is its email address, or else a sign-in name that the app has made up.
import unicode
import server/account
import server/members

pub fn is_address(account_name: Str) -> Bool { account_name.has('@') }

pub fn is_valid_address(typed: Str) -> Bool { account.is_email(typed) }

// This is "" if they have none.
pub fn address_of(account: members.Member) -> Text {
  if is_address(account.name) { account.name } else { "" }
}

// Such as sam4821 for Sam Roe.
pub fn make_up(accounts: members.Members, name: Str) -> Text {
  start = stem(name)
  var number = 1_000 + Random.below(9_000)
  while accounts.by_name("{start}{number}") is not none { number += 1 }
  "{start}{number}"
}

// The start of their first name, in letters that any keyboard has.
fn stem(name: Str) -> Text {
  var letters = ""
  for letter in unicode.nfd(unicode.lower(name.cut(' ').0)).chars {
    if letter is 'a'..='z' { letters.push_char(letter) }
  }

  if letters.is_empty() { "crew" } else { letters.first_bytes(8) }
}
