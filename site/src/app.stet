// The page: a canvas that shows the world, and the words and controls that lie over it.
import browser
import shading { Vec2, vec2 }
import ./bench_panel { BenchPanel }
import ./overlay { Masthead, WaterCount }
import ./session

fn point_of(event: PointerEvent) -> Vec2 { vec2(F32(event.x), F32(event.y)) }

view Page() {
  <main class="dark">
    <canvas
      role="img"
      aria-label="A thundercloud at sunset. Drag its rising core to keep hailstones in the air."
      on.mount={await session.run(element)}
      on.pointerdown={if event.button == 0 { session.send(:press(point_of(event))) }}
      on.pointermove={session.send(:move(point_of(event)))}
      on.pointerup={session.send(:release)}
      on.pointercancel={session.send(:release)}
    ></canvas>
    <div id="stage">
      if session.has_gpu == false { <p role="alert">"This page needs a browser with WebGPU."</p> }
      if session.report is some(report) {
        <Masthead gauges={report.gauges}/>
        <WaterCount tally={report.tally}/>
      }
    </div>
    <BenchPanel reading={session.report?.reading} tray={session.report?.tray else []}/>
  </main>
}
