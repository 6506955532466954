// A journal that belongs to another user.
import /src/access { Operator }
import /src/commands
import /src/journal
import /src/rows { Refusal }
import ../helpers/fake_disk { act_as, docs, make_files }
import ../helpers/runs { stop_at }

with commands

test "a user is told whose journal it is, even if they may not open it" {
  make_files("a>b")
  owner = each(0, 1001)
  stop_at("b", owner, "a>b")
  act_as(1002)
  top = docs()
  if each(false, true) { Disk.open.answer_next(:failed(:denied)) }
  problem = ".regroup-journal belongs to user {owner}, so it's only followed with --trust {owner}"
  expect journal.load(top, Operator.current(), none) fails Refusal { problems: [problem] }
}
