// Draws the open stone's journey: its path through the storm, the same path as a chart of height
// against time, and a line from the ring that's being read to the place where it formed.
import gpu
import graphics as g
import shading { Quad, Rgb, Vec2, black, fract, rgb, smoothstep, vec2, white }
import ../bench/specimen { Specimen }
import ../chart { Chart, Guide }
import ../layout { Rect }
import ../storm/hail
import ../world { World }
import ./light { clear_ice, reading_amber, white_ice }
import ./ribbons { Ribbon }
import ./stones

const piece_pixels: F32 = 4

pub fn draw(edit pass: g.RenderPass, world: World) {
  specimen = world.bench.specimen() else return
  ring = world.bench.ring() else return
  (layout, playhead, shown) = (world.layout, world.bench.playhead(), world.fades.path_shown)
  in_storm = specimen.stone.path.map(point => layout.to_window(hail.position_of(point.place)))
  chart = Chart.of(specimen.stone, layout.chart)
  in_chart = chart.points(specimen.stone)

  // The pointer line leaves the ring on the side that faces the storm.
  place = along(in_storm, playhead)
  toward = layout.to_slice(place).normalize_or_zero()
  depth = specimen.depths[world.bench.moment()]
  on_ring = layout.from_slice(specimen.outline().point_at(depth, toward))

  lines = guides(chart)
    + path(specimen, ring, in_chart, 0.9, 1)
    + path(specimen, ring, in_storm, 1 + world.fades.dimming * 0.6, shown)
    + pointer_line(on_ring, place, layout.words, shown * 0.8)
  ribbons.draw(edit pass, lines, 0.7)
  draw_dots(edit pass, [
    Dot { at: along(in_chart, playhead), radius: 4.5, opacity: 1 },
    Dot { at: on_ring, radius: 4, opacity: shown },
    Dot { at: place, radius: 4 + depth * 7, opacity: shown },
  ])
}

// It's made of short pieces, so that it can leave out those that would cross some words.
fn pointer_line(from: Vec2, to: Vec2, words: [Rect], opacity: F32) -> List<Ribbon> {
  count = ((to - from).length() / piece_pixels).ceil().to_int_clamped(1, 4000)
  pieces = List.filled_by(count, k => Ribbon {
    from: from.mix(to, F32(k) / F32(count)),
    to: from.mix(to, F32(k + 1) / F32(count)),
    half_width: 0.6,
    color: reading_amber.with_alpha(opacity),
  })

  pieces.filter(piece => words.all(box => not box.has(piece.from) and not box.has(piece.to)))
}

// The whole path is colored by the ice that formed along it, and one ring's stretch has a border.
fn path(specimen: Specimen, ring: Int, points: [Vec2], weight: F32, opacity: F32) -> List<Ribbon> {
  layer = specimen.stone.layers[ring]
  var pieces = List<Ribbon>()
  add_line(edit pieces, points, 0, points.size, 2.6 * weight, opacity * 0.45, _ => black)
  add_line(
    edit pieces,
    points,
    0,
    points.size,
    1.1 * weight,
    opacity * 0.85,
    moment => color_at(specimen, moment),
  )
  add_line(edit pieces, points, layer.from, layer.to, 3.4 * weight, opacity, _ => reading_amber)
  add_line(edit pieces, points, layer.from, layer.to, 2.2 * weight, opacity * 0.8, _ => black)
  add_line(
    edit pieces,
    points,
    layer.from,
    layer.to,
    1.4 * weight,
    opacity,
    moment => color_at(specimen, moment),
  )
  pieces
}

fn color_at(specimen: Specimen, moment: Int) -> Rgb { stones.color_of(specimen.stone.path[moment]) }

// Adds the pieces that lead to each of the moments `from..to`.
fn add_line(
  edit pieces: List<Ribbon>,
  points: [Vec2],
  from: Int,
  to: Int,
  half_width: F32,
  opacity: F32,
  color: fn(Int) -> Rgb,
) {
  for moment in max(from, 1)..to {
    pieces.push(Ribbon {
      from: points[moment - 1],
      to: points[moment],
      half_width,
      color: color(moment).with_alpha(opacity),
      overlap: half_width * 0.2,
    })
  }
}

fn along(points: [Vec2], playhead: F32) -> Vec2 {
  moment = playhead.to_int_clamped(0, points.size - 1)
  points[moment].mix(points[min(moment + 1, points.size - 1)], fract(playhead))
}

fn guides(chart: Chart) -> List<Ribbon> {
  Guide.all.map(guide => {
    from = vec2(chart.box.at.x, chart.y_of(guide.height))
    color = match guide {
      :ground => rgb(0.4, 0.6, 0.3)
      :freezing => clear_ice
      :white_ice => white_ice
    }

    Ribbon {
      from,
      to: from + vec2(chart.box.size.x, 0),
      half_width: 0.5,
      color: color.with_alpha(0.14),
    }
  })
}

data Dot { at: Vec2, radius: F32, opacity: F32 }

fn draw_dots(edit pass: g.RenderPass, dots: [Dot]) {
  pass.draw_quads(
    gpu.Buffer.of(dots),
    :alpha,
    dot => Quad.square(dot.at, dot.radius + 2),
    (pixel, dot) => {
      outside = (pixel.position_2d() - dot.at).length() - dot.radius
      white
        .mix(reading_amber, smoothstep(-2.8, -1.8, outside))
        .mix(black, smoothstep(-0.5, 0.5, outside))
        .with_alpha(smoothstep(1.8, 0.4, outside) * dot.opacity)
    },
  )
}
