// The page: a canvas that shows the world, and the words and controls that lie over it.
import browser
import shading { Vec2, vec2 }
import widgets/toasts
import ./bench_panel { BenchPanel }
import ./controls { Controls }
import ./overlay { Masthead, WaterCount }
import ./session

// Only the latest finger to come down steers, so another one can't tug at the core or let it go.
var steering_pointer: Int? = none

fn point_of(event: PointerEvent) -> Vec2 { vec2(F32(event.x), F32(event.y)) }

fn press(event: PointerEvent) {
  if event.button != 0 { return }
  @steering_pointer = event.id
  session.send(:release)
  session.send(:press(point_of(event)))
}

fn release(event: PointerEvent) {
  if event.id != @steering_pointer { return }
  @steering_pointer = none
  session.send(:release)
}

view Page() {
  <main class="dark" on.keydown={controls.press_key(event)}>
    <canvas
      role="img"
      aria-label="A thundercloud at sunset. Drag its rising core to keep hailstones in the air."
      on.mount={await session.run(element)}
      on.pointerdown={press(event)}
      on.pointermove={if event.id == @steering_pointer { session.send(:move(point_of(event))) }}
      on.pointerup={release(event)}
      on.pointercancel={release(event)}
    ></canvas>
    <div id="stage">
      if session.has_gpu == false { <p role="alert">"This page needs a browser with WebGPU."</p> }
      if session.report is some(report) {
        <Masthead gauges={report.gauges}/>
        <WaterCount tally={report.tally}/>
        <Controls is_paused={report.is_paused}/>
      }
    </div>
    <BenchPanel reading={session.report?.reading} tray={session.report?.tray else []}/>
    <toasts.ToastList/>
  </main>
}
