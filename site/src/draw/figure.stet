// Draws the watcher, in a yellow raincoat under a red umbrella.
import gpu
import graphics as g
import shading { Quad, Rgb, Rgba, Vec2, cos, direction, exp, rgb, sin, smoothstep, vec2 }
import ../watcher { Pose }
import ./light { Light }
import ./shapes { disc, stroke }

// Her height in the picture, in kilometers, with the umbrella.
const stature: F32 = 1.5

const coat_yellow = rgb(1.15, 0.66, 0.04)
const umbrella_red = rgb(0.85, 0.07, 0.06)
const boot_black = rgb(0.02, 0.025, 0.05)
const hair_brown = rgb(0.2, 0.05, 0.02)
const skin = rgb(0.85, 0.45, 0.3)
const steel = rgb(0.3, 0.3, 0.3)

pub fn draw(edit pass: g.RenderPass, pose: Pose, light: Light) {
  pass.draw_quads(
    gpu.Buffer.of([pose]),
    :premultiplied,
    one => Quad.square(one.at + vec2(0, stature * 0.4), stature * 0.8),
    (pixel, one) => color_at(
      one,
      (pixel.position_2d() - one.at) * vec2(one.facing, 1) / stature,
      light,
    ),
  )
}

// `at` is measured from her feet, with x forward and her height as 1.0.
fn color_at(pose: Pose, at: Vec2, light: Light) -> Rgba {
  hip = vec2(
    -pose.stoop * 0.06,
    0.3 - pose.stoop * 0.1 + sin(pose.stride).abs() * pose.pace * 0.025,
  )

  // Everything above her hips leans with her.
  upper = (at - hip).rotate(direction(pose.pace * 0.22 + pose.stoop * 0.85))
  lit = max(0.85 - upper.x * pose.facing * 1.6, 0.3)
  free_hand = vec2(0.02 + sin(pose.stride) * pose.pace * 0.1 + pose.stoop * 0.22, 0.03)
  canopy = umbrella_red * (lit + cos(upper.x * 36) * 0.15)

  var picture = pool_of_light(at)
  paint(edit picture, legs(pose, at, hip), boot_black, light)
  paint(edit picture, stroke(upper, vec2(0.1, 0.15), vec2(0.03, 0.7), 0.007), steel, light)
  paint(edit picture, coat(upper), coat_yellow * lit, light)
  paint(edit picture, disc(upper, vec2(0.005, 0.355), 0.056), skin, light)
  paint(edit picture, hair(upper, pose.pace, light.time), hair_brown, light)
  paint(edit picture, stroke(upper, vec2(0, 0.24), free_hand, 0.022), coat_yellow * 0.65, light)
  paint(edit picture, umbrella(upper), canopy, light)
  picture
}

fn paint(edit picture: Rgba, distance: F32, color: Rgb, light: Light) {
  picture = picture.mix(color.opaque(), light.cover(distance * stature))
}

// A glow on the grass picks her out from the dark field.
fn pool_of_light(at: Vec2) -> Rgba {
  (rgb(0.16, 0.12, 0.03) * exp(-(at * vec2(2.6, 11)).length_squared() * 1.5)).with_alpha(0)
}

fn legs(pose: Pose, at: Vec2, hip: Vec2) -> F32 {
  swing = vec2(sin(pose.stride) * 0.16 * pose.pace + 0.03, cos(pose.stride) * 0.06 * pose.pace)
  min(
    stroke(at, hip, vec2(swing.x, 0.02 + max(swing.y, 0)), 0.024),
    stroke(at, hip, vec2(-swing.x, 0.02 + max(-swing.y, 0)), 0.024),
  )
}

fn coat(upper: Vec2) -> F32 {
  max(stroke(upper, vec2(0, 0.25), vec2(-0.01, -0.1), 0.108 - upper.y * 0.24), -0.08 - upper.y)
}

// Her ponytail streams out as she runs.
fn hair(upper: Vec2, pace: F32, time: F32) -> F32 {
  crown = max(disc(upper, vec2(-0.005, 0.365), 0.062), upper.x * 0.8 - upper.y + 0.36)
  tip = vec2(-0.11 - pace * 0.03, 0.3 + sin(time * 5) * 0.012 + pace * 0.04)
  min(crown, stroke(upper, vec2(-0.04, 0.37), tip, 0.02))
}

fn umbrella(upper: Vec2) -> F32 {
  hem = 0.51 + sin(upper.x * 27).abs() * 0.018 + upper.x * 0.12
  max(disc(upper, vec2(0.06, 0.38), 0.29), hem - upper.y)
}
