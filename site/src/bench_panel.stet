// The bench's words and controls. The GPU draws the stones, in the gaps that are left for them
// here.
import icons { Icon }
import shading { vec2 }
import ./chart { Guide }
import ./report { Reading, Slot }
import ./session

fn point_into_slice(event: PointerEvent) {
  session.send(:point_into_slice(vec2(F32(event.client_x), F32(event.client_y))))
}

fn share_of(event: PointerEvent) -> F32 { F32(event.x / event.width) }

// The browser's slider gives up on a finger that doesn't set off sideways, so it's followed here. A
// finger can't hover, so each of its moves takes hold again, in case something ended the reading.
fn move_on_chart(event: PointerEvent) {
  session.send(
    if event.touch { :hold_chart(share_of(event)) } else { :drag_chart(share_of(event)) }
  )
}

pub view BenchPanel(reading: Reading?, tray: List<Slot>) {
  <section id="bench" aria-label="The watcher’s bench">
    <hgroup>
      <h2>{reading?.title else "Waiting for hail"}</h2>
      <span id="whereabouts" role="status">{reading?.whereabouts else ""}</span>
      <p class="muted">{reading?.summary else ""}</p>
    </hgroup>
    <div
      id="slice"
      role="img"
      aria-label="The cut face of a hailstone. Point at a ring to see where it formed."
      on.pointerdown={point_into_slice(event)}
      on.pointermove={point_into_slice(event)}
      on.pointerleave={session.send(:point_away)}
    ></div>
    <div id="plot">
      <input
        id="chart"
        type="range"
        aria-label="Moment of the journey"
        min="0"
        max={reading?.last_moment else 1}
        value={reading?.moment else 0}
        on.input={session.send(:show_moment(value))}
        on.pointerdown={if event.button == 0 { session.send(:hold_chart(share_of(event))) }}
        on.pointermove={move_on_chart(event)}
        on.pointerup={session.send(:point_away)}
        on.pointerleave={session.send(:point_away)}
        on.keydown={if event.key.starts_with("Arrow") { event.stop_propagation() }}
      />
      if reading is some(shown) {
        for guide in Guide.all {
          <span class="guide" style.top="{shown.chart.y_of(guide.height)}%">{guide.label}</span>
        }
        <span id="duration">{shown.duration}</span>
      }
    </div>
    <div id="ring">
      <header>
        <h3>{reading?.ring_name else ""}</h3>
        <button
          class="ghost icon small"
          aria-label="Inner ring"
          on.click={session.send(:turn_rings(-1))}
        >
          <Icon name={icons.chevron_left}/>
        </button>
        <button
          class="ghost icon small"
          aria-label="Outer ring"
          on.click={session.send(:turn_rings(1))}
        >
          <Icon name={icons.chevron_right}/>
        </button>
      </header>
      <p class="muted">{reading?.ring_story else ""}</p>
    </div>
    <div id="tray" role="group" aria-label="Stones that she has kept">
      for slot in tray {
        <button
          class="plain"
          class.marked={slot.is_marked}
          aria-label="Read stone {slot.number}, {slot.width}{if slot.is_marked { ", which you followed" } else { "" }}"
          aria-pressed={slot.is_open}
          on.click={session.send(:cut(slot.id))}
        >
          if slot.is_marked { <Icon name={icons.scan}/> }
          <span>{slot.width}</span>
        </button>
      }
    </div>
  </section>
}
