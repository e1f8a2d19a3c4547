// Draws each frame, from far to near. It holds all that lives on the GPU, so it can be made again
// if the GPU is lost, and the world is none the worse.
import browser
import graphics as g
import shading { Rgb, Vec2, black, direction, exp, random, rgb, smoothstep, transparent, vec2 }
import ../world { World }
import ./billows
import ./clouds
import ./light { Light }
import ./sky

pub type Painter { sheet: g.Texture }

pub fn Painter.new() -> Painter { Painter { sheet: billows.create_sheet() } }

pub fn Painter.draw(self, world: World, canvas: HTMLCanvasElement) {
  var frame = g.Frame.new(canvas)
  camera = world.layout.storm_camera()
  light = Light(F32(world.storm.time), camera.size.x / F32(frame.width))
  puffs = clouds.billows_of(world.storm)
  map = clouds.render_light_map(edit frame, puffs)
  scene = frame.render_to_texture(frame.width, frame.height, transparent, (edit pass) => {
    pass.camera = camera
    pass.fill(pixel => sky.color_at(light, pixel.position_2d()))
    clouds.draw(edit pass, puffs, @sheet, map, light)
  })

  frame.render_to_screen(black, (edit pass) => {
    pass.fill(pixel => develop(pixel.sample(scene, pixel.uv).rgb(), pixel))
  })
}

// Lets bright colors fade gently to white, darkens the corners, and adds a grain that hides
// banding.
fn develop(color: Rgb, pixel: g.Fragment) -> Rgb {
  vignette = 1.35 - (pixel.uv - vec2(0.45, 0.45)).length_squared() * 0.7
  grain = 0.985 + random(pixel.column() +% pixel.row() *% 4099) * 0.03
  (color * (vignette * grain)).map(amount => (1 - exp(-amount * 1.35)).pow(1.45))
}
