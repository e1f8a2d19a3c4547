// The page: a canvas that shows the world, and the words and controls that lie over it.
import browser
import shading { Vec2, vec2 }
import widgets/toasts
import ./bench_panel { BenchPanel }
import ./controls { Controls }
import ./overlay { Masthead, WaterCount }
import ./session
import ./taps

fn point_of(event: PointerEvent) -> Vec2 { vec2(F32(event.x), F32(event.y)) }

view Page() {
  <main class="dark" on.mount={taps.listen(element)} on.keydown={controls.press_key(event)}>
    <canvas
      role="img"
      aria-label="A thundercloud at sunset. Drag its rising core to keep hailstones in the air."
      on.mount={await session.run(element)}
      on.pointerdown={if event.button == 0 { session.send(:press(event.id, point_of(event))) }}
      on.pointermove={session.send(:move(event.id, point_of(event)))}
      on.pointerup={session.send(:release(event.id))}
      on.pointercancel={session.send(:release(event.id))}
    ></canvas>
    <div id="stage">
      if session.has_gpu == false { <p role="alert">"This page needs a browser with WebGPU."</p> }
      if session.report is some(report) {
        <Masthead gauges={report.gauges}/>
        <WaterCount tally={report.tally}/>
        <Controls is_paused={report.is_paused} is_following={report.is_following}/>
      }
    </div>
    <BenchPanel reading={session.report?.reading} tray={session.report?.tray else []}/>
    <toasts.ToastList/>
  </main>
}
