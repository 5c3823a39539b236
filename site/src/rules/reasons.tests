import ./story { tell }

expect reason(tell([])) is none
expect reason(tell([:dog])) == "It's what usually happens. The sausage would have changed it."
expect reason(tell([:butcher])) == "Because of the coin that he set out with."
expect reason(tell([:rain, :butcher, :wind, :dog])) == "Because of the sausage from panel 2."
expect reason(tell([:drain, :rain, :constable])) == "Because he has had no key since panel 1."
expect reason(tell([:kiss, :rain])) == "Because he arrived feeling smitten."
expect reason(tell([:banana, :dog, :doctor])) == "Because of the bump and the dog bite."

test "a thing that was spent and found again is traced to where it was found" {
  expect reason(tell([:thief, :rain, :piano, :butcher])) == "Because of the coin from panel 3."
}

test "the crown, which is rare, isn't said to be usual" {
  panels = tell([:bees, :wind])
  expect panels[1].scene == :crowned and not (reason(panels) else "").contains("usually")
}
