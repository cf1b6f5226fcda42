// A center that was saved by the last release whose announcements named no batches. That release's
// own build wrote the files in old_release/, since today's rules would refuse such rows.
//
// It has the batches and plans of `phased_center`, with no teachers. Units is announced for Major 1
// on Sunday 21 March, and Major 2 is set for the 28th.
import calls { Seen }
import server/scenarios { TestClient, anonymous, checkpoint }
import ../share/exam { ExamDetails }
import ./account { address_of, mailed_code, signed_in }
import ./announcing { Proposal }
import ./batches
import ./exams
import ./main { play_on }
import ./reset
import ./syllabus

const log_0: [u8] = embed "old_release/state.0"
const log_1: [u8] = embed "old_release/state.1"
const log_end: [u8] = embed "old_release/state.end"

// `batches` has the ids of Arjuna, Bhima and Nakula.
pub data Upgraded { head: TestClient, batches: List<Text>, major: Text }

// Starts today's server on that data, and runs a scene.
pub fn play_upgraded(scene: fn(Upgraded)) {
  files: [(Str, [u8])] = [
    ("data/state.0", log_0),
    ("data/state.1", log_1),
    ("data/state.end", log_end),
  ]
  play_on(files, () => {
    // No password that was saved outside a test works inside one.
    since = checkpoint()
    anonymous().send(Server.reset.send_link(address_of("head")))
    anonymous().send(Server.reset.set_password(mailed_code("head", since), "a-password"))
    head = signed_in("head")
    scene(Upgraded {
      batches: head.send(Server.batches.list()).batches.map(batch => batch.id),
      major: head.send(Server.exams.list()).upcoming[0].exam.id,
      head,
    })
  })
}

pub fn Upgraded.announce_units(self, id: Str, batch_ids: [Text]) {
  exam = @head.send(Server.exams.page(id)).summary.exam
  units = @head.send(Server.syllabus.list()).subjects[0].chapters[0].id
  details = ExamDetails { ..exam.details, batch_ids: some(batch_ids) }
  proposal = Proposal { details, chapters: [units], reason: "Batches differ" }
  @head.send(Server.announcing.announce(Seen.of(exam), proposal))
}
