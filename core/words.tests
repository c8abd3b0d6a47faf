test is_apostrophe {
  "don", '\''         => true
  "don", '’'          => true
  "café", '\''        => true
  "cafe\u{301}", '\'' => true
  "Ж", '\''           => true
  "the 80", '\''      => true
  "x_", '\''          => true
  "", '\''            => false
  "say ", '\''        => false
  "x=", '\''          => false
  "f", '"'            => false
}
