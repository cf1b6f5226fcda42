import tasks
import server/scenarios { anonymous, kill, start }
import ../share/calendar { march }
import ../share/changes { Addition }
import ../share/plan { slot }
import ./account { joined }
import ./batches
import ./center { planned_center }
import ./main { play }
import ./people

with scenarios

test "only its own teacher can change a plan, though the others can read it" {
  play(() => {
    center = planned_center()
    (call, student) = (center.verma.changing(:remove(center.waves)), joined("riya"))
    for other in [copy center.iyer.client, copy center.head, copy student] {
      expect other.send(call) fails e and e.kind is :forbidden
    }

    expect anonymous().send(call) fails e and e.kind is :signed_out
    reading = Server.plans.page(center.verma.batch, center.physics)
    expect center.iyer.client.send(reading).course.plan.slots.size == 4
    expect student.send(reading) fails e and e.kind is :forbidden
  })
}

test "a plan that's handed over is kept, and only the new teacher can change it" {
  play(() => {
    center = planned_center()
    call = center.verma.changing(:remove(center.waves))
    center.head.send(Server.batches.assign(center.verma.batch, center.physics, center.iyer.id))
    expect center.verma.client.send(call) fails e
      and e.message == "Only its own teacher can change this plan."
    center.iyer.client.send(call)
    expect center.verma.plan().slots.size == 3
  })
}

test "someone who stops being a teacher loses their courses, and can't be given more" {
  play(() => {
    center = planned_center()
    (head, verma) = (center.head, center.verma)
    head.send(
      each(Server.people.set_role(verma.id, :student), Server.people.set_disabled(verma.id, true))
    )
    course = head.send(Server.plans.page(verma.batch, center.physics)).course
    expect course.teacher is none and course.plan.slots.size == 4
    expect head.send(Server.batches.assign(verma.batch, center.physics, verma.id)) fails e
      and e.message == "That person isn't a teacher here."
  })
}

test "of two changes made at once to the same plan, one is saved and the other is refused" {
  play(() => {
    center = planned_center()
    removals = [center.waves, center.units].map(it => center.verma.changing(:remove(it)))
    replies = tasks.map_index(2, i => center.verma.client.post_call(removals[i]))
    expect replies.count(reply => reply.status() == 200) == 1
    expect replies.count(reply => reply.contains("changed_elsewhere")) == 1
    expect center.verma.plan().slots.size == 3
  })
}

test "a swap that's sent again after a restart isn't swapped back" {
  play(() => {
    center = planned_center()
    call = center.verma.changing(:swap(center.units, center.vectors))
    same_call = center.verma.client.with_header("idempotency-key", "k1")
    same_call.send(call)
    kill()
    start([])
    same_call.send(call)
    expect center.verma.plan().slots[0] == slot(center.vectors, 1, 3)
  })
}

test "a plan has only the syllabus's chapters, which stay there while they're planned" {
  play(() => {
    center = planned_center()
    expect center.verma.change(:add([Addition { chapter: "made-up", days: 2 }], march(22))) fails e
      and e.message == "One of those chapters isn't in the syllabus."

    removing = Server.syllabus.remove_chapter(center.physics, center.waves)
    center.verma.change(:remove(center.waves))
    expect center.head.send(removing) fails e
      and e.message.starts_with("It's in the plan for Bhima.")
    center.head.send(Server.batches.remove(center.iyer.batch))
    center.head.send(removing)
  })
}
