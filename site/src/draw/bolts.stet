// Draws a bolt of lightning.
import shading { rgb, smoothstep }
import ../storm/cloud { base_height }
import ../storm/lightning { Lightning }
import ./light { Light }
import ./ribbons { Ribbon }

// The bolt itself fades sooner than its glow, and the cloud hides more of it the higher it is.
pub fn of(lightning: Lightning, light: Light) -> List<Ribbon> {
  if light.flash < 0.02 { return [] }
  lightning.sparks.map(spark => {
    exposed = 0.03 + smoothstep(base_height + 2.2, base_height - 0.2, spark.to.y).powi(2)
    Ribbon {
      from: spark.from,
      to: spark.to,
      half_width: 0.022 * spark.weight,
      color: rgb(8, 7.5, 12).with_alpha(min(light.flash.powi(2) * exposed * spark.weight, 1)),
      overlap: 0.008,
    }
  })
}
