test as_list_item {
  "Health"          => "Health"
  "Health, Welfare" => `"Health, Welfare"`
  `The "Isles"`     => `"The ""Isles"""`
}

test "a name can't add a line, or turn the text around" {
  expect printable(["Home\nAffairs", "  \u{200f}Art\u{202e}"])
    == "Home\u{fffd}Affairs\n  Art\u{fffd}\n"
}
