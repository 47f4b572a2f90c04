// All that's saved about one pipe.
import email { Email }
import unicode
import ../share/feet { Distance, Length }

pub type Address = Text
  where not it.is_blank() and it.char_count() <= 120, "Enter an address of up to 120 characters."

pub type OwnerName = Text
  where not it.is_blank() and it.char_count() <= 100, "Enter a name of up to 100 characters."

// `county_line` is where the county's responsibility begins.
pub data Details {
  address: Address,
  owner_name: OwnerName,
  owner_email: Email,
  length: Length,
  county_line: Distance,
}

pub data Pipe { details: Details } where details.county_line <= details.length

// Two spellings of an address have the same key if they differ only in capitals or spacing.
pub fn Details.address_key(self) -> Text { unicode.name_key(@address).words().list().join(" ") }
