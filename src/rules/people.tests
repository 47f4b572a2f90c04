test "only the crew can add or rename someone else" {
  rule = "only the crew can add or rename someone else"
  renamed = Person("Annie", "ann@example.com")
  expect verdict("ann", :homeowner, db => db.people.put("ann", renamed)) == allowed
  expect verdict("cruz", :crew, db => db.people.put("ann", renamed)) == allowed
  expect verdict("bo", :homeowner, db => db.people.put("ann", renamed)) == rule
}

test "nobody takes over a pipe by changing their email address" {
  rule = "nobody takes over a pipe by changing their email address"
  posing = Person("Ann", "bo@example.com")
  expect verdict("ann", :homeowner, db => db.people.put("ann", posing)) == rule
}

// Every scene adds people with their own addresses.
test "a person is added with their account's email address" {
  rule = "a person is added with their account's email address"
  posing = Person("Mal", "ann@example.com")
  expect verdict("mal", :homeowner, db => db.people.insert("mal", posing)) == rule
}
