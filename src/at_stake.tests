import ../share/calendar { Calendar, march }
import ../share/texts { Name }
import ./state { Subject }

// Swaps, previews and refusals all take a test's name from its stake.
type Title = weekly | shouted | major
type Day = Int where 0 <= it <= 4
data Draw { title: Title, day: Day, is_canceled: Bool }

table name_for(title: Title) -> Name {
  :weekly  => "Weekly"
  :shouted => "WEEKLY"
  :major   => "Major"
}

test "coming tests on different days never read alike, and a name that's alone is left as it is" (
  draws: [Draw; 4],
) {
  exams = List.filled_by(4, at => Exam {
    id: "{at}",
    details: ExamDetails { name: name_for(draws[at].title), date: march(draws[at].day) },
    status: if draws[at].is_canceled { :canceled } else { :draft },
  })

  strand = Strand { id: "physics", subject: Subject { name: "Physics" }, courses: [] }
  center = Snapshot { today: march(1), days_off: [], calendar: Calendar([]), strands: [], exams }
  stakes = for_course(center, strand, "a")
  name_of = Map.of(exams, exam => (exam.id, Text(exam.details.name)))
  for stake in stakes {
    name = name_of.get(stake.exam_id) else never
    others = stakes.filter(it => it.exam_id != stake.exam_id)
    expect others.all(it => it.date == stake.date or not it.exam.equals_no_case_ascii(stake.exam))
    expect (stake.exam == name)
      == others.all(it => not name.equals_no_case_ascii(name_of.get(it.exam_id) else never))
  }
}
