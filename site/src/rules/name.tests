expect name_from("  Solo ") == "Solo" and fitted("  Solo ") == "  Solo "
expect ["", "  ", "\u{3000}\u{a0}\t"].all(blank => name_from(blank) == "My plate")
expect name_from(" " + "🍝".repeat(30) + " ") == "🍝".repeat(30)
expect name_from("x".repeat(31)) == "x".repeat(30)
expect name_from("x".repeat(29) + " y") == "x".repeat(29)

// A flag is two code points, and isn't cut in half.
expect name_from("x".repeat(29) + "🇮🇹") == "x".repeat(29)

test "anything that's typed makes a name, which stays as it is when it's typed again" (
  typed: Text,
) {
  name = name_from(typed)
  expect name_from(name) == name
}
