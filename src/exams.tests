import server/scenarios { wait }
import ../share/calendar { march }
import ./account { joined }
import ./center { new_batch, planned_center }
import ./main { play }
import ./replies { not_qualifying }

with scenarios

test "each chapter that doesn't qualify names the batches that hold it back" {
  play(() => {
    center = planned_center()
    expect not_qualifying(center, center.add_exam("Minor 1", 14))
      == ["Vectors: Bhima", "Optics: Arjuna", "Waves: Arjuna, Bhima"]
    expect not_qualifying(center, center.add_exam("On the last day of Waves", 20))
      == ["Waves: Arjuna, Bhima"]
    expect not_qualifying(center, center.add_exam("The day after", 21)).is_empty()
  })
}

test "a new batch holds everything back until it has a plan" {
  play(() => {
    center = planned_center()
    exam = center.add_exam("Major 1", 21)
    rao = new_batch(center.head, "Nakula", center.physics, "Rao")
    expect not_qualifying(center, exam).size == 4
    rao.plan_in_order([(center.waves, 3), (center.units, 6), (center.vectors, 3)])
    expect not_qualifying(center, exam) == ["Optics: Nakula"]
  })
}

test "a test can be set for today in Kota, but not for a day that has passed there" {
  play(() => {
    center = planned_center()
    _ = center.add_exam("Today", 1)
    wait(10h)  // It's still the 1st in UTC.
    expect center.add_exam("Too late", 1) fails e and e.message == "That day has already passed."
    expect center.add_exam("A typo", 7_000) fails e and e.field == "date"
    expect center.head.send(Server.exams.list()).past.size == 1
  })
}

test "a teacher can see a test but not set, move or delete one, and a student can't see it" {
  play(() => {
    center = planned_center()
    (id, teacher) = (center.add_exam("Minor 1", 14), center.verma.client)
    exam = teacher.send(Server.exams.page(id)).summary.exam
    moved = Edit.of(exam.details, ExamDetails { name: "Minor 1", date: march(21) })
    expect teacher.send(Server.exams.add(exam.details)) fails e and e.kind is :forbidden
    expect teacher.send(Server.exams.edit_draft(id, moved)) fails e and e.kind is :forbidden
    expect teacher.send(Server.exams.delete_draft(Seen.of(exam))) fails e and e.kind is :forbidden
    expect joined("riya").send(Server.exams.page(id)) fails e and e.kind is :forbidden
  })
}
