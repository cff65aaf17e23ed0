// Each kind of write, as the token that it was sent with is replaced.
import keys
import tasks
import server/scenarios { wait }
import ./desk { Person, hire, hold, with_server }
import ./writes { Write, record }

with scenarios
with Keys, keys.KeyChecks = desk.fake_keys()

fn Person.replace_token(self, of: Person) {
  expect @client.post("/accounts/{of.id}/token", "").status() == 201
}

test "a write that's slow to arrive is refused just when its token was replaced meanwhile" {
  (write, is_replaced) = (each(Write.all), each(false, true))
  with_server(() => {
    (writer, abe) = (write.set_up(), hire("abe", "admin"))
    before = record()
    _ = tasks.map_index(2, i => {
      if i == 0 {
        status = write.send(writer.client.with_slow_body(1s)).status()
        expect status == if is_replaced { 401 } else { write.success() }
      } else if is_replaced {
        wait(500ms)
        abe.replace_token(writer)
      }
    })

    if is_replaced { expect record() == before }
  })
}

test "a replacement waits for a write that's being saved, and a later write can't overtake it" {
  write = each(Write.all.filter(write => write.by is :dispatcher | :captain))
  with_server(() => {
    (writer, abe) = (write.set_up(), hire("abe", "admin"))
    before = record()
    _ = tasks.map_index(4, i => {
      wait(500ms * i)
      match i {
        0 => hold("lock table weather_report, flight, release, signature in share mode")
        1 => expect write.send(writer.client).status() == write.success()
        2 => {
          abe.replace_token(writer)
          expect record() != before
        }
        else => expect write.send(writer.client).status() == 401
      }
    })
  })
}
