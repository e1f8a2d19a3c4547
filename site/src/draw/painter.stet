// Draws each frame, from far to near. It holds all that lives on the GPU, so it can be made again
// if the GPU is lost, and the world is none the worse.
import browser
import gpu
import graphics as g
import shading { Rgb, Vec2, black, transparent, vec2 }
import ../balls
import ../storm/storm { Storm }
import ../world { World }
import ./billows
import ./bolts
import ./clouds
import ./figure
import ./film
import ./followed
import ./journey
import ./land { Land }
import ./light { Light }
import ./ribbons
import ./sky
import ./slices
import ./stones
import ./wind

// `time` is how far the storm had got when it was last drawn.
pub type Painter { sheet: g.Texture, motes: gpu.Buffer<wind.Mote>, time: F64 }

pub fn Painter.new(storm: Storm) -> Painter {
  Painter {
    sheet: billows.create_sheet(),
    motes: wind.new_motes(storm.updraft.core),
    time: storm.time,
  }
}

pub fn Painter.draw(edit self, world: World, canvas: HTMLCanvasElement, shows_lightning: Bool) {
  storm = world.storm
  wind.blow(edit @motes, storm.updraft, F32(storm.time), F32(storm.time - @time))
  @time = storm.time

  var frame = g.Frame.new(canvas)
  light = Light(
    F32(storm.time),
    world.layout.storm_camera().size.x / F32(frame.width),
    flash: if shows_lightning { storm.lightning.flash() } else { 0 },
    flash_at: storm.lightning.source,
  )
  scene = @render_scene(edit frame, world, light)
  glow = film.render_glow(edit frame, scene)
  (pane, exposure) = (world.layout.bench, 1 - world.fades.dimming * 0.7)
  any_path_shown = if world.followed() is none { world.fades.path_shown } else { 1 }
  frame.render_to_screen(black, (edit pass) => {
    pass.camera = world.layout.window_camera()
    pass.fill(
      pixel => slices.smoked(film.develop(scene, glow, pixel) * exposure, pixel.position_2d(), pane)
    )
    slices.draw(edit pass, world.bench, world.layout)
    journey.draw(edit pass, world)
    wind.draw_core_in_front(
      edit pass,
      storm.updraft,
      light,
      world.layout,
      balls.aloft(storm),
      any_path_shown,
    )
    ribbons.draw(edit pass, followed.viewfinder(world), 0.7)
  })
}

fn Painter.render_scene(self, edit frame: g.Frame, world: World, light: Light) -> g.Texture {
  storm = world.storm
  land = Land.of(storm, light)
  puffs = clouds.billows_of(storm)
  map = clouds.render_light_map(edit frame, puffs)
  frame.render_to_texture(frame.width, frame.height, transparent, (edit pass) => {
    pass.camera = world.layout.storm_camera()
    pass.fill(pixel => backdrop(land, map, pixel.position_2d()))
    clouds.draw(edit pass, puffs, @sheet, map, light, storm.updraft)
    ribbons.draw(edit pass, bolts.of(storm.lightning, light), light.pixel)
    wind.draw_motes(edit pass, @motes, storm.updraft, map, light)
    wind.draw_isotherms(edit pass, light)
    ribbons.draw(edit pass, stones.trails(storm) + followed.path(world), light.pixel)
    wind.draw_core(edit pass, storm.updraft, light)
    stones.draw(edit pass, balls.on_the_ground(storm) + balls.aloft(storm), light)
    figure.draw(edit pass, world.watcher.pose, light)
    ribbons.draw(edit pass, stones.arrowhead(storm, world.asked_for), light.pixel)
  })
}

fn backdrop(land: Land, map: g.Texture, at: Vec2) -> Rgb {
  distant = land.skyline(sky.color_at(land.light, at), at)
  near = land.foreground(land.rain.veil(distant, land.light, map, at), map, at)
  near + near * land.light.flash_on(vec2(at.x, land.light.flash_at.y + (at.y - 1) * 0.6)) * 4
}
