import test_tabs { css }
import ../helpers { open_small_exam }

with test_tabs

test "a card lists what one student needs" {
  tab = open_small_exam()
  expect tab.texts(css(".task:first-child li"))
    == ["Acid, 0.1 mol/L burette 50 mL", "Dye, 1 % 2 mL", "1 × Burette", "3 × Filter paper"]
}

test "with no task picked there's nothing to order" {
  tab = open_small_exam()
  tab.click("Titration")
  tab.click("Kinetics")
  expect tab.texts(css(".overview dd")) == ["0", "0.0 L", "$0.00", "$0.00"]
}
