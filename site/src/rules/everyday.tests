import ./words { can_be_offered }

expect everyday_words.all(word => can_be_offered(word))

test "no two tablets can rule out so many everyday words that too few are left" {
  for word in everyday_words {
    expect everyday_words.count(other => other.starts_with(word)) == 1
  }

  // So each sign rules out one at most, and the largest tablet has 7 lines of 24.
  expect everyday_words.size - 2 * 7 * 24 >= 12
}
