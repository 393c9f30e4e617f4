// What a visitor does and sees, for the page tests to share.
import test_tabs { BrowserTab, TestColor, css, open_tab, wait }
import ./hand { Tool }
import ./rules/designs { Design }
import ./rules/space { Vector, around }
import ./scene/camera { Camera, Pixel }
import ./scene/fittings { stake_head }

pub const ring = css("#ring")
pub const lit = TestColor { r: 156, g: 220, b: 255, a: 255 }

pub fn open_heap(frame: Str, resting: Duration = 6s) -> BrowserTab {
  tab = open_tab("/")
  tab.resize(1136, 800)
  tab.set_frame_rate(10)
  tab.click(frame)
  wait(resting)
  tab
}

pub fn open_standing(frame: Str) -> BrowserTab {
  tab = open_heap(frame)
  tab.click("Wind it up")
  wait(12s)
  tab
}

pub fn press_each(tab: BrowserTab, names: Str) {
  for name in names.split(' ') { tab.press(name) }
}

// Each kind counts from 0, in the order that N aims at them.
pub type Piece = knob(Int) | stake(Int) | cable(Int)

fn count_knobs(tab: BrowserTab) -> Int {
  titles = tab.texts(css("[aria-label=Frame] [aria-pressed=true]"))
  design = Design.all.first_where(it => titles.has(it.title)) else panic("one is chosen")
  2 * design.blueprint().heap().rig.poles.size
}

// Takes up a tool, unless it's in hand, and aims it by the keys.
pub fn aim_at(tab: BrowserTab, tool: Tool, piece: Piece) {
  is_in_hand = tab.attribute(css(".tools button", text: tool.title), "aria-pressed") == "true"
  if not is_in_hand { tab.press("{Int(tool) + 1}") }
  position = match piece {
    :knob(number) | :cable(number) => number
    :stake(number) => count_knobs(tab) + number
  }

  // This has the keys count from the first again.
  tab.point_at(ring, 10.0, 200.0)
  for _ in 0..=position { tab.press("n") }
}

pub fn use_on(tab: BrowserTab, tool: Tool, piece: Piece) {
  aim_at(tab, tool, piece)
  tab.press("x")
}

pub fn tie(tab: BrowserTab, from: Piece, to: Piece) {
  for joint in [from, to] { use_on(tab, :tie, joint) }
}

pub fn type_length(tab: BrowserTab, text: Str) {
  tab.type("Length in meters", text)
  tab.click("Set")
}

pub fn reading(tab: BrowserTab, id: Str) -> Text { tab.texts(css("#{id}")).join(" | ") }

// The number that a reading starts with.
pub fn figure(tab: BrowserTab, id: Str) -> F64 {
  reading(tab, id).cut(' ').0.to_float() else panic("that reading isn't a number")
}

pub fn is_cheered(tab: BrowserTab) -> Bool { reading(tab, "patter").starts_with("Ta-da!") }

// What the gauges under the controls should read. One that's left out isn't looked at.
pub data Readings {
  height: Text? = none,
  gap: Text? = none,
  tight: Text? = none,
  pull: F64? = none,
}

pub const standing_tripod = Readings {
  height: "3.6 m",
  gap: "60 cm apart",
  tight: "15 of 15",
  pull: 279.0,
}

pub const standing_tower = Readings {
  height: "6.0 m",
  gap: "50 cm apart",
  tight: "45 of 45",
  pull: 212.0,
}

// The hardest pull may be out by `within` newtons.
pub fn expect_gauges(tab: BrowserTab, expected: Readings, within: F64 = 0.0) {
  [height, gap, tight, pull] = tab.texts(css(".gauges dd")) else panic("there are four")
  expect height == (expected.height else height)
  expect gap == (expected.gap else gap)
  expect tight == (expected.tight else tight)
  if expected.pull is some(newtons) {
    shown = pull.strip_suffix(" N")?.to_int() else panic("the hardest pull reads {pull}")
    expect F64(shown).is_near(newtons, within)
  }
}

// The window is sized so that the stage is 800 pixels square.
pub fn pixel_of(place: Vector) -> Pixel {
  Camera { width: 800.0, height: 800.0 }.lens().project(place)
}

pub fn point_at(tab: BrowserTab, place: Vector) {
  tab.point_at(ring, pixel_of(place).x, pixel_of(place).y)
}

pub fn drag_between(tab: BrowserTab, from: Vector, to: Vector) {
  point_at(tab, from)
  tab.pointer_down()
  point_at(tab, to)
  tab.pointer_up()
}

// Its head is steel blue, and paler while it's aimed at.
pub fn has_stake_at(tab: BrowserTab, place: Vector) -> Bool {
  wait(200ms)
  head = pixel_of(stake_head(place))
  color = tab.color_at(ring, head.x, head.y)
  color.a == 255 and 197 <= color.r < color.g < color.b
}

// A thin line is smeared over two pixels, so this takes the most solid one nearby.
pub fn color_near(tab: BrowserTab, place: Vector) -> TestColor {
  pixel = pixel_of(place)
  colors = [-1.0, 0.0, 1.0].map(dx => tab.color_at(ring, pixel.x + dx, pixel.y))
  colors.max_by(color => color.a) else panic("there are three")
}

// These are where the tripod's sketch puts its joints.
pub fn tripod_foot(side: Int) -> Vector { around(2.02, 120.0 * F64(side), 0.055) }
pub fn tripod_head(side: Int) -> Vector { around(1.58, 150.3 + 120.0 * F64(side), 3.61) }
pub fn tripod_stake(side: Int) -> Vector { around(4.6, 60.0 + 120.0 * F64(side), 0.02) }
