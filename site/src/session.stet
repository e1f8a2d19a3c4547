// Runs the world: passes it the page's input, steps it 60 times a second, and draws it.
import browser
import gpu
import graphics
import json
import page
import shading { vec2 }
import widgets/toasts
import ./bench/saved_tray { SavedTray }
import ./bench/words
import ./draw/painter { Painter }
import ./layout { Layout, Rect }
import ./pacer { Pacer, step_seconds }
import ./report { Report }
import ./world { Input, World }

// Figures that changed at every frame would be a blur.
const report_milliseconds = 90.0

// This is only read as the page opens, so each tab goes on with its own tray.
const tray_key = "tray"

pub var has_gpu: Bool? = none
pub var report: Report? = none
var inputs: List<Input> = []

// A hidden tab has no frames, so a GPU can be lost and replaced between one frame and the next.
var gpus_lost = 0

pub fn send(input: Input) {
  if @has_gpu == true { @inputs.push(input) }
}

// A browser may take its GPU away, as after a long sleep. The storm waits until it's back.
pub fn run(canvas: HTMLCanvasElement) {
  var world = World(1, saved: recall_tray())
  loop {
    _ = await Window.next_frame()
    if @has_gpu == true { await play(edit world, canvas) }
  }
}

fn recall_tray() -> SavedTray? {
  json.try_decode<SavedTray>(try Storage.get(:local, tray_key))
}

// If the browser refuses, the storm goes on, and the tray's next change tries again.
fn remember_tray(world: World) {
  _ = Storage.set(:local, tray_key, json.encode(SavedTray.of(world.bench)))
}

task find_gpu {
  loop {
    @has_gpu = await gpu.start()
    if @has_gpu == true {
      await gpu.lost()
      @has_gpu = none
      @gpus_lost += 1
    }

    await sleep(2s)
  }
}

// Returns once the GPU that the painter was made on has been lost.
fn play(edit world: World, canvas: HTMLCanvasElement) {
  let_go(edit world)
  lost_before = @gpus_lost
  var painter = Painter(world.storm)
  first_frame = await Window.next_frame()
  var pacer = Pacer(first_frame), last_report = first_frame - report_milliseconds
  loop {
    now = await Window.next_frame()
    if @gpus_lost != lost_before { return }

    fit_to_window(edit world, canvas)
    needs_report = handle_inputs(edit world)
    for _ in 0..pacer.steps_due(now) { advance(edit world) }
    painter.draw(world, canvas, shows_lightning())
    if needs_report or now - last_report >= report_milliseconds {
      (@report, last_report) = (Report.of(world), now)
    }
  }
}

// A pointer may have let go while there was no GPU, so its press mustn't be left waiting either.
fn let_go(edit world: World) {
  @inputs = []
  world.handle(:release_all)
  world.handle(:point_away)
}

fn fit_to_window(edit world: World, canvas: HTMLCanvasElement) {
  graphics.resize_to_display(canvas, most_pixels: 2_600_000)
  world.arrange(measure_layout())
}

// Returns whether the words should answer at once. They don't for a move or a drag, since those can
// come at every frame.
fn handle_inputs(edit world: World) -> Bool {
  needs_report = @inputs.any(input => input is not (:move(_, _) | :drag_chart(_)))
  for input in replace(edit @inputs, []) { world.handle(input) }
  needs_report
}

fn shows_lightning() -> Bool { not Window.matches_media("(prefers-reduced-motion: reduce)") }

fn advance(edit world: World) {
  (record, newest) = (world.bench.heaviest(), world.bench.tray.last()?.id)
  world.step(F32(step_seconds))

  // The tray and its mark only change when a stone arrives.
  if world.bench.tray.last()?.id != newest { remember_tray(world) }
  mass = world.bench.heaviest()
  if mass <= record { return }
  toasts.show("A record stone: {words.width(mass)} across!", kind: :success)
}

fn measure_layout() -> Layout {
  Layout {
    window: measure("canvas"),
    stage: measure("#stage"),
    bench: measure("#bench"),
    slice: measure("#slice"),
    chart: measure("#chart"),
    tray: measure("#tray"),
    words: ["#water", "#bench hgroup", "#ring"].filter_map(selector => box_of(selector)),
  }
}

fn measure(selector: Str) -> Rect { box_of(selector) else panic("the page has no {selector}") }

// Nothing is smaller than a pixel, so that it's safe to divide by a size.
fn box_of(selector: Str) -> Rect? {
  box = try page.rect(selector)
  Rect {
    at: vec2(F32(box.x), F32(box.y)),
    size: vec2(F32(box.width), F32(box.height)).max(vec2(1, 1)),
  }
}
