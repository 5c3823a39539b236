// Trails and strips that many tests use, written as in a link.
import ./strip { Strip }
import ./trail { Trail }

// Finished trails, each named for its ending in the first issue. issue.tests works the first one's
// story out by hand.
pub const top_billing = "401237bfedc89a65"
pub const ball_and_chain = "01548cdefb7326a9"
pub const full_house = "37bfedc840126a95"

// Three strips that have 42 scenes between them. The last is Sick in Bed.
pub const strip_a = "1-{top_billing}"
pub const strip_b = "1-{ball_and_chain}"
pub const strip_c = "5-73210456a98cdefb"

// A trail or a strip without its last panel.
pub fn one_short(code: Str) -> Text { code[..code.size - 1] }

pub fn two_short(code: Str) -> Text { one_short(one_short(code)) }

pub fn trail_of(code: Str) -> Trail { Trail.from_code(code) else panic("{code} isn't a trail") }

pub fn strip_of(code: Str) -> Strip { Strip.from_code(code) else panic("{code} isn't a strip") }
