fn message(mistake: Mistake) -> Text { "{mistake}" }

test message {
  :no_strength                            => "no party has any strength"
  :too_much_strength                      => "the strengths add up to more than 1000000000000"
  :too_many_places                        => "the committees have more than 1000000 places in all"
  :listed_twice("Red")                    => `"Red" is listed twice`
  :unknown_in_promise(:party, "Blue")     => "a promise names the party Blue, which isn't listed"
  :unknown_in_promise(:committee, "Art")  => "a promise names the committee Art, which isn't listed"
  :promised_twice("Red", "Art")           => `"Red" has two promises on Art`
  :empty_government                       => "the government has no parties"
  :unknown_in_government(:party, "Blue")  => "the government names the party Blue, which isn't listed"
  :twice_in_government(:committee, "Art") => "the government names the committee Art twice"
  :appointed_but_not_sitting("Art")       => "the committee Art has appointed places, but isn't marked as sitting"
  :unknown_in_record("Art", "Blue")       => "the appointed places on Art name the party Blue, which isn't listed"
  :twice_in_record("Art", "Red")          => "the appointed places on Art name the party Red twice"
  :record_does_not_add_up("Art", 1200)    => "the appointed places on Art don't add up to its size of 1200"
}
