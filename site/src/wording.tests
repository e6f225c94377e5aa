import ./briefs { Brief }

test signed {
  1  => "+1"
  0  => "0"
  -1 => "−1"
}

// These are on the buttons of remedies and savings, so each has to say what its button does.
test describe_change {
  :offer(:economy)   => "Offer Economy"
  :withdraw(:first)  => "Do without First"
  :rows(:premium, 1) => "Give Premium 1 row"
  :align_rows(true)  => "Line rows up with the old ones"
  :new_covers(false) => "Keep the old seat covers"
}

test "a concession names the fixture that it gives up" {
  wishes = Brief.three_class.wishes()
  expect describe_concession(:fixture(:tail, :right, none), wishes)
    == "Do without the right tail hot galley"
  expect describe_concession(:fixture(:aft, :left, :accessible_lavatory), wishes)
    == "Make the left aft lavatory an accessible lav"
  expect describe_concession(:fixture(:middle, :right, :wardrobe), wishes)
    == "Wardrobe in the right middle bay"
}
