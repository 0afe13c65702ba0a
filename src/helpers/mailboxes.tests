// How a scene reads the mail that hand-outs send.
import server/scenarios { Checkpoint, wait }

// Each mail that has arrived, as in "cy: Tuesday, Mar 9 at 8:00 AM", in the order of the names.
pub fn mails(since: Checkpoint) -> List<Text> {
  wait(2s)
  since.outgoing_calls("MAIL").sorted_by(call => call.header("to")).map(call => {
    day = call.header("subject").replace("You press on ", "")
    arrival = call.body.lines()[3].cut_text(" at ").1?.cut_text(" at ").1 else panic("no time")
    "{call.header("to").cut('@').0}: {day} at {arrival}"
  })
}

// The subject of the one mail that they have, and then its lines.
pub fn mail_to(name: Str, since: Checkpoint) -> List<Text> {
  wait(2s)
  [call] = since.outgoing_calls("MAIL {name}@example.com") else panic("not just one mail")
  [call.header("subject")] + call.body.lines().map(line => Text(line))
}
