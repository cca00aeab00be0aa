// The record of a run: the ship and her water at the start, and after each step.
import ./balance { Loss, Position }
import ./ledger { Ledger }
import ./rounding

// An angle in hundredths of a degree. Leans are printed and compared in these.
pub type Centidegrees = Int where -9000 <= it <= 9000

pub fn centidegrees(radians: F64) -> Centidegrees {
  (radians.to_degrees() * 100).round().to_int(-9000, 9000)
    else panic("a balance is within 90 degrees")
}

// The ship in balance at one moment. `owed` has the part of a millilitre that each opening has yet
// to pass. `is_coupled` says whether the step that led here found her position with its flows.
pub type Frame {
  pub readonly time: Duration,
  pub readonly position: Position,
  pub readonly heel: Centidegrees,
  pub readonly water: Ledger,
  pub readonly owed: List<F64>,
  pub readonly is_coupled: Bool,
}
  // The heel that ducts are judged by is that of her balance.
  claim @heel == centidegrees(@position.attitude.heel)

pub fn Frame.new(
  time: Duration,
  position: Position,
  take water: Ledger,
  take owed: List<F64>,
  is_coupled: Bool,
) -> Frame {
  Frame { time, position, heel: centidegrees(position.attitude.heel), water, owed, is_coupled }
}

pub fn Frame.lean(self) -> Centidegrees { @heel.abs() }

// The angle in radians through which she has tilted since `earlier`, in any direction.
pub fn Frame.turn_since(self, earlier: Frame) -> F64 {
  (@position.attitude.up() - earlier.position.attitude.up()).length()
}

pub const least_turn = 1e-7  // radians, below which it's mostly rounding

// The cubic metres in each compartment, to less than a millilitre.
pub fn Frame.volumes(self) -> List<F64> { rounding.volumes(@water, @owed) }

// There's a frame for the intact ship and one for every step. If she is lost, the last is her last
// balance.
pub data Run { frames: List<Frame>, loss: Loss? } where frames.size > 0

// Why there's no run: she has no balance to start from, or the flows at this time weren't found.
pub type Problem = lost_intact(Loss) | unsolved(Duration)

pub fn Run.last(self) -> read Frame { @frames[@frames.size - 1] }

// The index of the first frame with the greatest lean.
pub fn Run.worst_index(self) -> Size {
  claim result < @frames.size
  claim every frame in @frames {
    -@frames[result].heel.abs() <= frame.heel <= @frames[result].heel.abs()
  }

  var worst: Size = 0
  for at, frame in @frames {
    if frame.lean() > @frames[worst].lean() { worst = at }
  }

  worst
}

pub fn Run.worst(self) -> read Frame { @frames[@worst_index()] }
