// A trail on a particular issue, which is all that it takes to tell a story again.
import ./issue { IssueNumber }
import ./trail { Trail }

pub data Draft { issue: IssueNumber, trail: Trail }

// The form that's saved and put in links, such as "1-4012".
pub fn Draft.code(self) -> Text { "{@issue}-{@trail.code()}" }

// The text may come from anywhere. It's none unless it keeps the rules of a trail.
pub fn Draft.from_code(code: Str) -> Draft? {
  (number, some(cells)) = code.cut('-') else return none
  Draft { issue: try IssueNumber.of(try number.to_int()), trail: try Trail.from_code(cells) }
}
