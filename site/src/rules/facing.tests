import ./samples { trail_of }
import ./tours

// An arrow for each panel of a trail.
fn facings(code: Str) -> Text {
  trail = trail_of(code)
  List.filled_by(code.size, at => if facing_at(trail, at) == :left { "<" } else { ">" }).join("")
}

test "Pip faces the way that he's going" {
  expect facings("0123") == ">>>>"
  expect facings("401237bfedc89a65") == ">>>>>>>><<<<>>><"
}

test "he stays facing as he was on the way up or down" {
  expect facings("321048c") == "><<<<<<"
  expect facings("ed951") == "><<<<"
  expect facings("1045") == "><<>" and facings("1045" + "9d") == "><<>>>"
}

test "a trail that has only gone up or down faces right" {
  expect facings(each("37bf", "fb73", "048c")) == ">>>>"
}

test "he doesn't turn until he has taken the step" {
  expect facings("3") == ">" and facings("32") == "><"
  expect facings("37bfed") == ">>>><<"
}

test "all but two of the complete paths have a panel that's flopped" {
  all = tours.all_tours()
  expect all.size == 552 and all.count(tour => not facings(tour.code()).has('<')) == 2
}
