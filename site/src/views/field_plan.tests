import test_tabs { BoundingBox, BrowserTab, css, role }
import ../helpers { open_vault, pick, plant, red_fife, seed_of, text_at }
import ../rules/field { are_neighbors, plot_count }

with test_tabs

fn planted(tab: BrowserTab) -> List<Text> { tab.texts(css(".plot:has(.planted)")) }

test "a lot is planted, and taken out again" {
  tab = open_vault()
  plant(tab, "B2", "january")

  // 80 plants at the cautious 44% take 182 seeds.
  expect planted(tab) == ["B2 January King 182 seeds · 12 years left"]
  expect text_at(tab, ".field-plan .count") == "1 of 7 plots"
  expect tab.count(css(".seed.sown")) == 1

  tab.click("Don't regrow January King cabbage")
  expect planted(tab).is_empty() and tab.count(css(".seed.sown")) == 0
}

test "the plots that aren't funded say what they'd take" {
  expect open_vault().texts(css(".unfunded"))
    == ["D2 Funded at 56 goodwill", "E1 Funded at 70 goodwill", "E2 Funded at 84 goodwill"]
}

test "the most urgent lots are offered first" {
  tab = open_vault()
  tab.click("Plant in A1")
  expect tab.texts(css("[role=option] b"))[..3]
    == ["Red Fife wheat", "Nero di Toscana kale", "January King cabbage"]
  tab.type("Variety or crop", "turnip greens")
  expect tab.is_visible("There's no lot here by that name.")
  tab.press("escape")
  expect not tab.is_visible(role(:dialog)) and planted(tab).is_empty()
}

test "kale can't be picked for a plot that touches cabbage, and the list says why" {
  tab = open_vault()
  plant(tab, "A1", "january")
  plant(tab, "B2", "nero di")
  expect text_at(tab, "[role=option][aria-disabled=true] small")
    == "Would cross with January King cabbage"
  expect planted(tab).size == 1

  tab.click("Close")
  plant(tab, "C1", "nero di")
  expect planted(tab).size == 2
}

test "a lot with too few seeds for a stand can't be picked" {
  tab = open_vault()
  plant(tab, "A1", "bere barley")
  expect text_at(tab, "[role=option][aria-disabled=true] small") == "Too few seeds to regrow"
}

test "a lot that has a plot isn't offered first for another, and can't be picked for it" {
  tab = open_vault()
  plant(tab, "A1", "red fife")
  tab.click("Plant in C2")
  expect tab.texts(css("[role=option] b"))[0] == "Nero di Toscana kale"
  pick(tab, "red fife")
  expect text_at(tab, "[role=option][aria-disabled=true] small") == "Already in A1"
  expect planted(tab) == ["A1 Red Fife 160 seeds · 4 years left"]
}

// Plots are drawn a few pixels apart, and the smallest is 30 across.
fn are_touching(a: BoundingBox, b: BoundingBox) -> Bool {
  across = max(a.x - (b.x + b.width), b.x - (a.x + a.width))
  down = max(a.y - (b.y + b.height), b.y - (a.y + a.height))
  max(across, down) < 15.0
}

fn expect_drawn_as_ruled(tab: BrowserTab, selector: Str) {
  boxes = tab.bounding_boxes(css(selector))
  expect boxes.size == plot_count
  for a in 0..plot_count {
    for b in 0..a {
      expect are_touching(boxes[a], boxes[b]) == are_neighbors(a, b)
    }
  }
}

test "the plots that touch on the screen are those that the rule keeps apart, even on a phone" {
  tab = open_vault(width: each(1280, 390))
  expect tab.texts(css(".stake")).join(" ") == "A1 A2 B1 B2 C1 C2 D1 D2 E1 E2"
  expect_drawn_as_ruled(tab, ".plot")
  tab.click(seed_of(red_fife))
  expect tab.texts(css(".small-plot")).join(" ") == "A1 A2 B1 B2 C1 C2 D1 D2 E1 E2"
  expect_drawn_as_ruled(tab, ".small-plot")
}
