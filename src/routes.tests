import keys
import server/scenarios
import ./desk { hire, with_server }
import ./writes { Write }

with scenarios
with Keys, keys.KeyChecks = desk.fake_keys()

test "a body that's too large gets 413, or 403 from someone who may not write there" {
  write = each(Write.all)
  with_server(() => {
    for (person, status) in [(write.set_up(), 413), (hire("sue", "supervisor"), 403)] {
      expect person.client.call(write.method, write.path, " ".repeat(70_000)).status() == status
    }
  })
}
