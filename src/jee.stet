// A Class 11 JEE syllabus, which a new center can start from and then edit.
import calls
import server/backend { Staff, Tx }
import ../share/changes { ClassDays }
import ../share/texts { Name }
import ./state { Chapter, State, Subject }

export mutation load(_: Staff, edit db: State, edit tx: Tx) {
  if db.subjects.size() > 0 { fail calls.invalid("The syllabus already has subjects.") }
  add_subject(edit db, edit tx, "Physics", physics)
  add_subject(edit db, edit tx, "Chemistry", chemistry)
  add_subject(edit db, edit tx, "Mathematics", mathematics)
}

fn add_subject(edit db: State, edit tx: Tx, name: Name, entries: [Entry]) {
  var chapters = List<Chapter>()
  for entry in entries {
    builds_on = chapters.filter(it => it.name == entry.builds_on).map(it => it.id)
    chapters.push(Chapter { id: tx.new_id(), name: entry.name, days: entry.days, builds_on })
  }

  db.subjects.insert(tx.new_id(), Subject { name, chapters })
}

data Entry { name: Name, days: ClassDays, builds_on: Text }

fn chapter(name: Name, days: ClassDays, builds_on: Str = "") -> Entry {
  Entry { name, days, builds_on }
}

const physics: List<Entry> = [
  chapter("Units and Measurements", 6),
  chapter("Kinematics", 14),
  chapter("Laws of Motion", 12, builds_on: "Kinematics"),
  chapter("Work, Energy and Power", 10, builds_on: "Laws of Motion"),
  chapter("Center of Mass and Collisions", 10, builds_on: "Work, Energy and Power"),
  chapter("Rotational Motion", 16, builds_on: "Center of Mass and Collisions"),
  chapter("Gravitation", 8, builds_on: "Work, Energy and Power"),
  chapter("Elasticity", 5, builds_on: "Laws of Motion"),
  chapter("Fluid Mechanics", 10, builds_on: "Work, Energy and Power"),
  chapter("Thermal Properties of Matter", 9),
  chapter("Kinetic Theory of Gases", 6),
  chapter("Thermodynamics", 10, builds_on: "Kinetic Theory of Gases"),
  chapter("Oscillations", 10, builds_on: "Rotational Motion"),
  chapter("Waves and Sound", 12, builds_on: "Oscillations"),
]

const chemistry: List<Entry> = [
  chapter("Mole Concept", 10),
  chapter("Atomic Structure", 12),
  chapter("Periodic Table", 7, builds_on: "Atomic Structure"),
  chapter("Chemical Bonding", 16, builds_on: "Periodic Table"),
  chapter("Redox Reactions", 8, builds_on: "Mole Concept"),
  chapter("Chemical Thermodynamics", 14, builds_on: "Mole Concept"),
  chapter("Chemical Equilibrium", 8, builds_on: "Mole Concept"),
  chapter("Ionic Equilibrium", 12, builds_on: "Chemical Equilibrium"),
  chapter("p-Block Elements", 9, builds_on: "Chemical Bonding"),
  chapter("Organic Nomenclature", 7),
  chapter("General Organic Chemistry", 14, builds_on: "Chemical Bonding"),
  chapter("Isomerism", 9, builds_on: "Organic Nomenclature"),
  chapter("Hydrocarbons", 12, builds_on: "General Organic Chemistry"),
]

const mathematics: List<Entry> = [
  chapter("Sets and Relations", 6),
  chapter("Trigonometric Ratios", 12),
  chapter("Quadratic Equations", 11),
  chapter("Sequences and Series", 10),
  chapter("Trigonometric Equations", 7, builds_on: "Trigonometric Ratios"),
  chapter("Straight Lines", 12),
  chapter("Circles", 11, builds_on: "Straight Lines"),
  chapter("Permutations and Combinations", 12),
  chapter("Binomial Theorem", 8, builds_on: "Permutations and Combinations"),
  chapter("Complex Numbers", 13, builds_on: "Quadratic Equations"),
  chapter("Conic Sections", 18, builds_on: "Circles"),
  chapter("Limits and Derivatives", 12, builds_on: "Trigonometric Ratios"),
  chapter("Statistics", 5),
]
