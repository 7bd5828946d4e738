// The page's other tests are in page_tests/, by subject.
import test_tabs
import ./testing/devices { open_on }
import ./testing/links { eight_veins, eight_veins_in_order }
import ./testing/playing { arrange }
import ./testing/reading { named_crossing, status }

with test_tabs

test "README.md's example runs as it's shown" {
  set_time_limit(8m)
  tab = open_on(:laptop_with_gpu, address: "/#{eight_veins}")
  expect status(tab).contains("Study the 25 ringed crossings")
  expect named_crossing(tab) == "Crossing 1 of 25: amethyst and pyrite"
  arrange(tab, eight_veins_in_order)
  tab.click("Check this order")
  expect status(tab)
    == "Right, at the first try! 2 orders fit the crossings. Yours is the one that happened."
}
