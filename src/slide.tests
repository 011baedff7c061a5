expect wrapped("One. Two.") == ["One. Two."]

test "a long caption breaks between sentences, or else between words" {
  expect wrapped("{"word ".repeat(16)}end. Next.") == ["word ".repeat(16).trim(), "end.", "Next."]
}
