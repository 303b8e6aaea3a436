// What a driver earns for giving way at the last moment.
import ./ledge { one_stitch }

// A press that ends a shorter stitch earns nothing, so that drumming on the button doesn't pay.
pub const least_stitch = one_stitch

// A band runs for one stitch from `nearest`, which is measured from the rival's nose.
pub table Band | nearest: Int | fares: Size {
  inner        | 0            | 6
  middle       | 1000         | 4
  outer        | 2000         | 2
}

pub fn Band.furthest(self) -> Int { @nearest + one_stitch }

pub fn band_at(road: Int) -> Band? {
  Band.all.first_where(band => band.nearest <= road < band.furthest())
}

// A tip, and how far its bus had travelled when it earned it.
pub data Tip { fares: Size, travelled: Int }
