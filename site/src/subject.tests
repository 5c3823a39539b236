// Check refuses a `pure fn` that reads any of the page's state, however indirectly.
fn purely(subject: Subject, draw: pure fn(Subject) -> Art) -> Art { draw(subject) }

test "every drawing is made from its subject alone" {
  expect purely(:masthead, subject => subject.art()) == masthead()
}
