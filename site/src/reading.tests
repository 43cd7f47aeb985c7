// Ways of reading back what the page shows, which its tests share.
import test_tabs { BrowserTab, TestColor, css, role }

// Around the picture

pub fn state(tab: BrowserTab) -> Text { tab.texts(css(".state")).join("") }

pub fn timer(tab: BrowserTab) -> Text { tab.texts(role(:timer)).join("") }

pub fn advice(tab: BrowserTab) -> Text { tab.texts(css(".advice")).join("") }

pub fn star_status(tab: BrowserTab) -> Text { tab.texts(css(".figures .star")).join("") }

pub fn notices(tab: BrowserTab) -> Int { tab.count(css(".notices .given")) }

pub fn is_muted(tab: BrowserTab) -> Bool {
  tab.attribute(css("[aria-label=Mute]"), "aria-pressed") == "true"
}

// In the picture

pub const ink = TestColor { r: 51, g: 38, b: 46, a: 255 }
pub const paper = TestColor { r: 255, g: 250, b: 240, a: 255 }
pub const gold = TestColor { r: 255, g: 183, b: 0, a: 255 }

// The color at a point of the room.
pub fn color_at(tab: BrowserTab, x: F64, y: F64) -> TestColor {
  scale = tab.bounding_box(css(".room")).width / 1600.0
  tab.color_at(css(".room"), x * scale, (y + 620.0) * scale)
}

pub fn is_in_his_chair(tab: BrowserTab) -> Bool {
  color_at(tab, 103.0, -112.0) == TestColor { r: 232, g: 80, b: 58, a: 255 }
}

// In the gallery and on the report card

pub fn earned(tab: BrowserTab) -> Text { "{tab.texts(css(".grade")).join("")} in {timer(tab)}" }

// What's written under each picture in the gallery.
pub fn captions(tab: BrowserTab) -> List<Text> {
  List.filled_by(tab.count(css(".gallery li")), index => {
    tab.texts(css(".gallery li:nth-child({index + 1}) > :not(canvas)")).join(", ")
  })
}

pub fn is_card_open(tab: BrowserTab) -> Bool { tab.count(css(".report-card")) == 1 }

pub fn totals(tab: BrowserTab) -> List<Text> { tab.texts(css(".totals > *")) }

pub fn column(tab: BrowserTab, number: Int) -> List<Text> {
  tab.texts(css(".report-card td:nth-child({number})"))
}

pub fn trophy(row: Int) -> Text { ".report-card tbody tr:nth-child({row}) canvas" }

// Samples a portrait at the same few pixels, whatever size it's shown at.
pub fn colors_in(tab: BrowserTab, canvas: Str) -> List<TestColor> {
  pixel = tab.bounding_box(css(canvas)).width / 260.0
  List.filled_by(25, index => {
    tab.color_at(
      css(canvas),
      (F64(index % 5 * 40) + 50.5) * pixel,
      (F64(index / 5 * 40) + 50.5) * pixel,
    )
  })
}
