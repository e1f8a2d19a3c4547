// Draws each frame, from far to near. It holds all that lives on the GPU, so it can be made again
// if the GPU is lost, and the world is none the worse.
import browser
import gpu
import graphics as g
import shading { Rgb, Vec2, black, direction, exp, random, rgb, smoothstep, transparent, vec2 }
import ../rules/water
import ../storm/storm { Storm }
import ../world { World }
import ./billows
import ./clouds
import ./figure
import ./journey
import ./land { Land }
import ./light { Light }
import ./rain { Rain }
import ./ribbons
import ./sky
import ./slices
import ./stones
import ./wind

// `time` is how far the storm had got when it was last drawn.
pub type Painter { sheet: g.Texture, motes: gpu.Buffer<wind.Mote>, time: F64 }

pub fn Painter.new(storm: Storm) -> Painter {
  Painter {
    sheet: billows.create_sheet(),
    motes: wind.new_motes(storm.updraft.core),
    time: storm.time,
  }
}

pub fn Painter.draw(edit self, world: World, canvas: HTMLCanvasElement) {
  storm = world.storm
  wind.blow(edit @motes, storm.updraft, F32(storm.time), F32(storm.time - @time))
  @time = storm.time

  var frame = g.Frame.new(canvas)
  camera = world.layout.storm_camera()
  light = Light(F32(storm.time), camera.size.x / F32(frame.width))
  land = Land { light, rain: Rain.of(storm), pond: F32(storm.water.rain) / F32(water.total) }

  puffs = clouds.billows_of(storm)
  map = clouds.render_light_map(edit frame, puffs)
  scene = frame.render_to_texture(frame.width, frame.height, transparent, (edit pass) => {
    pass.camera = camera
    pass.fill(pixel => backdrop(land, map, pixel.position_2d()))
    clouds.draw(edit pass, puffs, @sheet, map, light, storm.updraft)
    wind.draw_motes(edit pass, @motes, storm.updraft, map, light)
    wind.draw_isotherms(edit pass, light)
    wind.draw_core(edit pass, storm.updraft, light)
    ribbons.draw(edit pass, stones.trails(storm), light.pixel)
    figure.draw(edit pass, world.watcher.pose, light)
    stones.draw(edit pass, stones.on_the_ground(storm) + stones.aloft(storm), light)
  })

  frame.render_to_screen(black, (edit pass) => {
    pass.camera = world.layout.window_camera()
    (pane, exposure) = (world.layout.bench, 1 - world.dimming * 0.7)
    pass.fill(pixel => {
      slices.smoked(
        develop(pixel.sample(scene, pixel.uv).rgb(), pixel) * exposure,
        pixel.position_2d(),
        pane,
      )
    })

    slices.draw(edit pass, world.bench, world.layout)
    journey.draw(edit pass, world)
  })
}

fn backdrop(land: Land, map: g.Texture, at: Vec2) -> Rgb {
  distant = land.skyline(sky.color_at(land.light, at), at)
  land.foreground(land.rain.veil(distant, land.light, map, at), map, at)
}

// Lets bright colors fade gently to white, darkens the corners, and adds a grain that hides
// banding.
fn develop(color: Rgb, pixel: g.Fragment) -> Rgb {
  vignette = 1.35 - (pixel.uv - vec2(0.45, 0.45)).length_squared() * 0.7
  grain = 0.985 + random(pixel.column() +% pixel.row() *% 4099) * 0.03
  (color * (vignette * grain)).map(amount => (1 - exp(-amount * 1.35)).pow(1.45))
}
