// Helpers for the tests that open the page and look at its picture. The page acts on input at its
// next frame. A tab's own steps, such as `tab.click`, don't wait for that, and those here that end
// in `_and_wait` do.
import shading { Vec2, vec2 }
import test_tabs { BrowserTab, TestColor, css, open_blank_tab, wait }
import ./archive
import ./land/places { center_of, meters }
import ./land/work { Work }
import ./picture/camera { project }
import ./pointers { mouse }
import ./rules/grid { Cell, Height }
import ./world { World }

pub const window = vec2(960, 600)

const one_frame = 250ms

// The middle of the pool of the spring that a first visit opens with.
pub const first_spring = vec2(392, 214)

test "the first spring is where the page tests look for it" {
  world = World()
  expect (pixel_on(world, world.estate.hillside.springs[0]) - vec2(0, 4) - first_spring).length()
    < 1
}

pub fn open(browser: Str = "tab") -> BrowserTab {
  tab = open_blank_tab(browser: browser)
  visit(tab)
  tab
}

// The GPU is drawn in software, so frames are few, and only drawn when a test looks.
pub fn visit(tab: BrowserTab) {
  tab.add_gpu()
  tab.resize(960, 600)
  tab.set_frame_rate(4)
  tab.set_gpu_drawing(false)
  tab.visit("/")
}

// A first visit that's been left until its spring is spent.
pub fn open_grown() -> BrowserTab {
  tab = open()
  wait(70s)
  expect totals(tab).starts_with("303 fields")
  tab
}

pub fn click_and_wait(tab: BrowserTab, label: Str) {
  tab.click(label)
  wait(one_frame)
}

pub fn press_and_wait(tab: BrowserTab, key: Str) {
  tab.press(key)
  wait(one_frame)
}

pub fn reload_and_wait(tab: BrowserTab) {
  tab.reload()
  wait(one_frame)
}

pub fn open_file(tab: BrowserTab, name: Str, contents: [u8]) {
  tab.add_file(name, "application/octet-stream", contents)
  tab.type(css("input[type=file]"), name)
  wait(one_frame)
}

// The work that Save downloads.
pub fn saved_work(tab: BrowserTab) -> Work {
  click_and_wait(tab, "Save")
  file = tab.downloads().last() else panic("nothing was downloaded")
  archive.read(file.body) else panic("the file can't be read")
}

// The most that any cell stands above an earlier ground, in millimeters.
pub fn greatest_rise(ground: [Height], before: [Height]) -> Int {
  List.filled_by(ground.size, cell => ground[cell] - before[cell]).max() else panic("it has cells")
}

// The world as the page has it, after this many seconds at the test's frame rate.
pub fn world_after(seconds: Int) -> World {
  var world = World()
  for _ in 0..seconds * 4 { world.pass_time(0.25) }
  world
}

// Lets time pass unseen, and then draws a frame.
pub fn look_after(tab: BrowserTab, time: Duration) {
  wait(time)
  tab.set_gpu_drawing(true)
  wait(one_frame)
  tab.set_gpu_drawing(false)
}

pub fn tap_and_wait(tab: BrowserTab, pixel: Vec2) {
  mouse.press(tab, pixel)
  mouse.lift(tab)
  wait(one_frame)
}

pub fn drag(tab: BrowserTab, from: Vec2, to: Vec2) {
  mouse.press(tab, from)
  for k in 1..=8 {
    mouse.move(tab, from.mix(to, F32(k) / 8))
    wait(one_frame)
  }

  mouse.lift(tab)
}

pub fn totals(tab: BrowserTab) -> Text { tab.texts(css("#totals"))[0] }

// The oldest is first.
pub fn notices(tab: BrowserTab) -> List<Text> {
  tab.texts(css(".toast")).reversed().map(text => text.replace(" ×", ""))
}

pub fn field_count(tab: BrowserTab) -> Int { totals(tab).cut(' ').0.to_int() else 0 }

pub fn color(tab: BrowserTab, pixel: Vec2) -> TestColor {
  tab.color_at(css("canvas"), F64(pixel.x), F64(pixel.y))
}

pub fn brightness(tab: BrowserTab, pixel: Vec2) -> Int {
  seen = color(tab, pixel)
  (Int(seen.r) + seen.g + seen.b) / 3
}

// Whether a field has the glow of a lit chain at this pixel.
pub fn is_lit(tab: BrowserTab, pixel: Vec2) -> Bool {
  seen = color(tab, pixel)
  seen.g > 150 and seen.g > seen.r + 15
}

// Whether a stake's magenta pennant flies over this pixel.
pub fn has_stake(tab: BrowserTab, foot: Vec2) -> Bool {
  seen = color(tab, foot + vec2(2, -13))
  seen.r > 220 and seen.g < 80 and seen.b > 180
}

// Where a spot in the picture should show in the window.
pub fn pixel_at(world: World, spot: Vec2) -> Vec2 {
  view = world.camera.view()
  (spot - view.top_left) / view.size * window
}

pub fn pixel_of(world: World, place: Vec2, height: F32) -> Vec2 {
  pixel_at(world, project(place, height))
}

pub fn pixel_on(world: World, cell: Cell) -> Vec2 {
  pixel_of(world, center_of(cell), meters(world.estate.hillside.surface[cell]))
}

// A cell well away from any wall in each field that has one, oldest first.
pub fn pool_cells(world: World) -> List<Cell> {
  owners = world.estate.hillside.owners
  world.estate.hillside.fields.filter_map(
    field => field.terrace.patches.map(patch => patch.cell).first_where(cell => {
      places.cells_within(3.5, center_of(cell)).all(other => owners[other] == owners[cell])
    })
  )
}
