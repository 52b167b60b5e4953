// How much of the odds that a map has left lay in the swept water at a sweep's minute.
import ./grid { Area, Grid, lies_in }
import ./swath { Share }

// The shares of a layer's `parcels`, from the one at `first`. The rest have none.
pub data Shares { first: Size = 0, run: List<Share> = [] }

pub fn Shares.of(self, parcel: Size) -> Share { @run.get(parcel - @first) else 0 }

pub fn Shares.set(edit self, parcel: Size, share: Share) { @run[parcel - @first] = share }

// `drifted` has shares of odds, and not of area, by layer. A layer that has nothing there was swept
// where the map has it.
pub data Cover { area: Area, drifted: List<Shares?> = [] }

pub spec fn shares_in(cover: Cover, layer: Int) -> Shares? { cover.drifted.get(layer) else none }

// In millionths, how much of a cell's odds were swept.
pub spec fn cell_share(area: Area, drifted: Shares?, grid: Grid, at: Int) -> Int {
  match drifted {
    some(shares) => shares.run.get(at - shares.first) else 0
    none => if 0 <= at < grid.cell_count() and lies_in(grid.cell_at(at), area) {
      1_000_000
    } else {
      0
    }
  }
}

// The same, for one of the cells that are followed outside the grid.
pub spec fn nearby_share(drifted: Shares?, grid: Grid, at: Int) -> Int {
  shares = drifted else return 0
  shares.run.get(grid.cell_count() + at - shares.first) else 0
}
