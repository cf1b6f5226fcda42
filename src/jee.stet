// A Class 11 JEE syllabus, which a new center can start from and then edit.
import calls
import server/backend { Staff, Tx }
import ../share/changes { ClassDays }
import ./state { Chapter, Name, State, Subject }

export mutation load(_: Staff, edit db: State, edit tx: Tx) {
  if db.subjects.size() > 0 { fail calls.invalid("The syllabus already has subjects.") }
  add_subject(edit db, edit tx, "Physics", physics)
  add_subject(edit db, edit tx, "Chemistry", chemistry)
  add_subject(edit db, edit tx, "Mathematics", mathematics)
}

fn add_subject(edit db: State, edit tx: Tx, name: Name, entries: [Entry]) {
  var chapters = List<Chapter>()
  for entry in entries {
    chapters.push(Chapter { id: tx.new_id(), name: entry.name, days: entry.days })
  }

  db.subjects.insert(tx.new_id(), Subject { name, chapters })
}

data Entry { name: Name, days: ClassDays }

fn chapter(name: Name, days: ClassDays) -> Entry { Entry { name, days } }

const physics: List<Entry> = [
  chapter("Units and Measurements", 6),
  chapter("Kinematics", 14),
  chapter("Laws of Motion", 12),
  chapter("Work, Energy and Power", 10),
  chapter("Center of Mass and Collisions", 10),
  chapter("Rotational Motion", 16),
  chapter("Gravitation", 8),
  chapter("Elasticity", 5),
  chapter("Fluid Mechanics", 10),
  chapter("Thermal Properties of Matter", 9),
  chapter("Kinetic Theory of Gases", 6),
  chapter("Thermodynamics", 10),
  chapter("Oscillations", 10),
  chapter("Waves and Sound", 12),
]

const chemistry: List<Entry> = [
  chapter("Mole Concept", 10),
  chapter("Atomic Structure", 12),
  chapter("Periodic Table", 7),
  chapter("Chemical Bonding", 16),
  chapter("Redox Reactions", 8),
  chapter("Chemical Thermodynamics", 14),
  chapter("Chemical Equilibrium", 8),
  chapter("Ionic Equilibrium", 12),
  chapter("p-Block Elements", 9),
  chapter("Organic Nomenclature", 7),
  chapter("General Organic Chemistry", 14),
  chapter("Isomerism", 9),
  chapter("Hydrocarbons", 12),
]

const mathematics: List<Entry> = [
  chapter("Sets and Relations", 6),
  chapter("Trigonometric Ratios", 12),
  chapter("Quadratic Equations", 11),
  chapter("Sequences and Series", 10),
  chapter("Trigonometric Equations", 7),
  chapter("Straight Lines", 12),
  chapter("Circles", 11),
  chapter("Permutations and Combinations", 12),
  chapter("Binomial Theorem", 8),
  chapter("Complex Numbers", 13),
  chapter("Conic Sections", 18),
  chapter("Limits and Derivatives", 12),
  chapter("Statistics", 5),
]
