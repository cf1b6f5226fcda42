// The example in README.md, step by step. Change the two together.
import test_tabs { css }
import server/scenarios { wait }
import ../share/calendar { march }
import ./account { joined, signed_in }
import ./main { play }
import ./screens { notice_lines, nudge }

with scenarios, test_tabs

test "the README's example goes from an empty center to an announced list" {
  set_time_limit(2m)
  play(() => {
    // Next Monday is the 8th, whether it's tried on Monday the 1st or on Sunday the 7th.
    wait(24h * each(0, 6))
    tab = signed_in("head").open_tab("/")

    tab.click("Syllabus")
    tab.type("New subject", "Physics")
    tab.click("Add subject")
    tab.click("Add chapters to Physics")
    tab.type("Chapters, one on each line", "Units\nVectors\nOptics")
    tab.type("Class days for each", "3")
    tab.click("Add")

    tab.click("Batches")
    for batch in ["Arjuna", "Bhima"] {
      tab.type("New batch", batch)
      tab.click("Add batch")
      tab.click("Teacher of Physics in {batch}")
      tab.click(css("[role=option]", text: "Academic head"))
    }

    for batch in ["Arjuna", "Bhima"] {
      tab.click("Batches")
      tab.click("Physics in {batch}")
      tab.click("Plan all 3")
      tab.type("Starting on", "{march(8)}")
      tab.click("Add")
    }

    nudge(tab, "Optics", "up")

    tab.click("Tests")
    tab.click("Set a test")
    tab.type("Name", "Minor 1")
    tab.type("Test day", "{march(14)}")
    tab.click("Set test")
    expect tab.texts(css(".verdict"))
      == ["Qualifies", "Held back by Bhima (Academic head)", "Held back by Arjuna (Academic head)"]
    expect tab.texts(css(".swaps b, .swaps li p"))[2..]
      == ["Vectors would qualify for Minor 1", "if you swap Optics with Vectors in Bhima."]

    tab.click(css(".swaps li:nth-child(2) a", text: "Open the plan"))
    tab.click("Review the swap")
    tab.click("Swap them")

    tab.click("Tests")
    tab.click("Minor 1")
    tab.click("Announce…")
    tab.click("Announce 2 chapters")
    expect tab.is_visible("What students see")
    expect tab.texts(css(".topics li")) == ["Units", "Vectors"]
    expect notice_lines(joined("riya"), "Minor 1") == ["Units", "Vectors"]
  })
}
