// The colors that mean something. style.css has the same ones, for the page's key.
import shading { Rgb, srgb }
import ../rules/junction { Kind }
import ../rules/signal { Light }

pub const moving = srgb(0xeaf6ff)
pub const waiting = srgb(0xffa630)
pub const stuck = srgb(0xb04a6e)
pub const ring = srgb(0xff2e2e)
pub const route = srgb(0x4fc3ff)

const timed = srgb(0xa9c1e0)
const sensing = srgb(0x35d6b4)
const roundabout = srgb(0xa585ff)

const red = srgb(0xff4a3d)
const amber = srgb(0xffc233)
const green = srgb(0x3dff7a)

pub table of_kind(kind: Kind) -> Rgb {
  :timed      => timed
  :sensing    => sensing
  :roundabout => roundabout
}

pub table of_light(light: Light) -> Rgb {
  :red   => red
  :amber => amber
  :green => green
}
