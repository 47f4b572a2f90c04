// A pipe of 80 ft, of which the first 40 are the homeowner's.
pub fn sample_details(owner: Str) -> Details {
  Details {
    address: "12 {owner} Lane",
    owner_name: "{owner}",
    owner_email: Email.read("{owner}@example.com") else panic("that's an address"),
    length: 80,
    county_line: 40,
  }
}
