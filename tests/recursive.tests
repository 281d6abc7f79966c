// Rows that hold a value of a recursive type. A slow comparison fails these by their time limit.

import onlychanged { Check }

fn unseen(field: Str) -> Text { "side effect: 1: {field} changed, unseen by any accessor" }

data Comment { text: Text = "hi", likes: Int = 0, replies: List<Comment> = [] }
data Post { id: Int = 1, comments: List<Comment> }

// Each comment is the only reply to the one before, and the last has these likes.
fn thread(size: Size, likes: Int) -> Post {
  var comment = Comment { likes }
  for _ in 1..size { comment = Comment { replies: [comment] } }
  Post { comments: [comment] }
}

test "with trust, a like at the end of a long thread is reported" {
  size = each(30, 200)
  var check = Check.of_lists([thread(size, 0)], [thread(size, 1)], post => post.id)
  check.trusts_accessors()
  expect "{check.report()}" == unseen("comments")
}
