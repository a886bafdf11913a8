// The page's state. It passes input to the world, steps it 60 times a second, and draws it.
import browser
import gpu
import graphics
import page
import router
import shading { Vec2, vec2 }
import storage
import ./cover { Cover, Look, news_berth, panel_berth }
import ./draw/scene { Scene }
import ./draw/viewport { Viewport }
import ./grip { Grip }
import ./pace { Pace }
import ./report { Report }
import ./rules/bests { Best, Bests }
import ./rules/journey { Journey }
import ./rules/seeds { Seed }
import ./sim/world { World }

pub var has_gpu: Bool? = none
pub var latest: Report? = none
pub var news_look = Look.solid
pub var panel_look = Look.solid
pub var is_paused = false
pub var shows_help = false
var screen: HTMLCanvasElement? = none
var seed = seeds.named(router.query("ice") else "")
var fresh_starts = 0
var gpus_lost = 0
var grip = Grip()
pub live marker = @grip.marker()
var is_frost_asked = false
live is_running = @has_gpu == true and not @is_paused and not @shows_help
pub live can_call_frost = @is_running and @latest?.frost == :ready

live saved = storage.slot("bests", Bests(), shows_notice: false)
pub var is_new_best = false
pub live has_failed_to_save = @saved.has_failed

pub fn best_on(ice: Seed) -> Best? { @saved.value.by_seed.get(ice) }

pub fn show_on(canvas: HTMLCanvasElement) { @screen = canvas }

pub fn hold(event: PointerEvent) { @grip.press(event.id, place_in_window(event)) }

pub fn drag(event: PointerEvent) { @grip.drag(event.id, place_in_window(event)) }

pub fn lift(event: PointerEvent) { @grip.lift(event.id) }

fn place_in_window(event: PointerEvent) -> Vec2 {
  vec2(F32(event.x / max(event.width, 1.0)), F32(event.y / max(event.height, 1.0)))
}

pub fn nudge(x: F32, y: F32) { @grip.nudge(vec2(x, y)) }

pub fn let_go() { @grip = Grip() }

// The world hears of this before its next step, and refuses it unless a frost is ready by now.
pub fn ask_for_frost() {
  if @is_running { @is_frost_asked = true }
}

pub fn toggle_pause() { @is_paused = not @is_paused }

pub fn open_help() { @shows_help = true }

pub fn close_help() { @shows_help = false }

// If the keys kept the wind, they'd take it at once, and the journey could never be helped.
pub fn start_afresh() {
  @fresh_starts += 1
  (@is_paused, @shows_help, @is_frost_asked) = (false, false, false)
  if @marker is not none { let_go() }
}

pub fn start_next_ice() {
  @seed = seeds.after(@seed)
  start_afresh()
}

task keep_address {
  restart on @seed

  router.replace("?ice={@seed}")
}

// A browser may take its GPU away, as after a long sleep, and then have none for a while.
task find_gpu {
  loop {
    @has_gpu = await gpu.start()
    if @has_gpu == true {
      await gpu.lost()
      @has_gpu = none
      @gpus_lost += 1
    }

    await sleep(2s)
  }
}

// The world outlasts a lost GPU. Only the scene has to be made again.
task play {
  run while @screen is some(canvas)
  restart on @fresh_starts

  var world = World(@seed)
  loop {
    if @has_gpu == true { await play_on(canvas, edit world) } else { _ = await Window.next_frame() }
  }
}

// Runs until the GPU is lost.
fn play_on(canvas: HTMLCanvasElement, edit world: World) {
  lost_before = @gpus_lost
  var scene = Scene(), pace = Pace(await Window.next_frame())
  loop {
    now = await Window.next_frame()
    if @gpus_lost != lost_before { return }

    seconds = pace.add_frame(now, @is_running)
    viewport = fit_to_window(canvas)
    pass_on_frost(edit world)
    while pace.spend_step() { step(edit world, viewport) }

    scene.step(world, if world.journey.ending == :lost { 0 } else { seconds })
    scene.draw(world, viewport, canvas)
    @latest = Report(world)

    // The news and the panel are measured with their new words, before the browser shows them.
    await next_draw()
    choose_looks(world, viewport)
    if world.steps_to_next_ice == 0 { start_next_ice() }
  }
}

fn fit_to_window(canvas: HTMLCanvasElement) -> Viewport {
  graphics.resize_to_display(canvas, most_pixels: 2_200_000)
  Viewport(F32(max(canvas.width, 1)) / F32(max(canvas.height, 1)))
}

fn pass_on_frost(edit world: World) {
  if @is_frost_asked { world.call_frost() }
  @is_frost_asked = false
}

fn step(edit world: World, viewport: Viewport) {
  was_playing = world.journey.ending is none
  world.step(@grip.at.map(uv => viewport.place(uv)))
  if was_playing and world.journey.ending is not none { save_best(world.journey) }
}

// `change` starts from what's saved now, so a best from another tab isn't lost.
fn save_best(ended: Journey) {
  @is_new_best = ended.is_own_win() and @saved.change(it => it.record(ended))
}

fn choose_looks(world: World, viewport: Viewport) {
  @news_look = cover_of(".news", viewport)?.look(world, news_berth) else :solid
  @panel_look = cover_of(".panel", viewport)?.look(world, panel_berth) else :solid
}

// What a part of the page lies over depends on the window, and on what that part has to say.
fn cover_of(selector: Str, viewport: Viewport) -> Cover? {
  (box, (width, height)) = (try page.rect(selector), Window.size())
  window = vec2(F32(max(width, 1)), F32(max(height, 1)))
  (corner, size) = (vec2(F32(box.x), F32(box.y)), vec2(F32(box.width), F32(box.height)))
  Cover {
    northwest: viewport.place(corner / window),
    southeast: viewport.place((corner + size) / window),
  }
}
