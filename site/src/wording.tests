import ./briefs { Brief }

test signed {
  1  => "+1"
  0  => "0"
  -1 => "−1"
}

// These are on the buttons of remedies, so each has to say what its button does.
test describe_remedy {
  :offer(:economy)   => "Offer Economy"
  :withdraw(:first)  => "Do without First"
  :rows(:premium, 1) => "Give Premium 1 row"
}

test "a concession about the old seats says what its button does" {
  wishes = Brief.three_class.wishes()
  expect describe_concession(:line_up, wishes) == "Line rows up with the old ones"
  expect describe_concession(:old_covers, wishes) == "Keep the old seat covers"
}

test "a concession names the fixture that it gives up" {
  wishes = Brief.three_class.wishes()
  expect describe_concession(:fixture(:tail, :right, none), wishes)
    == "Do without the right tail hot galley"
  expect describe_concession(:fixture(:aft, :left, :accessible_lavatory), wishes)
    == "Make the left aft lavatory an accessible lav"
  expect describe_concession(:fixture(:middle, :right, :wardrobe), wishes)
    == "Wardrobe in the right middle bay"
}
