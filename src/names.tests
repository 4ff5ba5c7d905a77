test "any name matches its capitals and small letters, by Turkish rules or the usual ones" (
  typed: Text,
) {
  name = "{typed}{each("", "i", "I", "ı", "İ", "İ\u{323}", "ı\u{301}")}"
  turkish_upper = unicode.upper(name.replace("i", "İ"))
  turkish_lower = unicode.lower(name.replace("İ", "i").replace("I", "ı"))
  for other in [
    unicode.upper(name),
    unicode.lower(name),
    unicode.nfd(name),
    turkish_upper,
    turkish_lower,
  ] {
    expect key_of(other) == key_of(name)
  }
}
